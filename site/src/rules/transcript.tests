// Writes clicks down, so that a test can compare them with text such as "| (500) (500) | 500 500".
import ./clicks { Tone }

// A downbeat has a barline before it, and a count-in's click is in brackets. The label is whatever
// the test has measured, such as the click's time.
pub fn click_text(tone: Tone, label: Str) -> Text {
  match tone {
    :downbeat => "| {label}"
    :beat => "{label}"
    :count_downbeat => "| ({label})"
    :count_beat => "({label})"
  }
}

pub fn nearest_ms(micros: Int) -> Int { (micros + 500) / 1000 }

// Lets a test write a piece on one line, with a comma between bars, as in "[A] |: 3/4, 1. :|, 2.".
import ./meter { Length, Meter, parse_length }
import ./score { Bar, Fermata, Jump, Score }
import ./tempo { Tempo, Unit }

pub fn bars_of(text: Str) -> List<Bar> {
  var bars = List<Bar>()
  for written in text.split(',') {
    var bar = Bar {}
    for word in written.words() { write_sign(edit bar, word) }
    bars.push(bar)
  }

  bars
}

// A run of bars with no signs.
pub fn plain_bars(count: Size) -> Text { List.filled(count, "-").join(", ") }

pub fn score_of(text: Str) -> Score { Score { title: "Test piece", bars: bars_of(text) } }

fn write_sign(edit bar: Bar, word: Str) {
  match word {
    "-" => {}
    "|:" => bar.opens_repeat = true
    ":|" => bar.closes_repeat = 2
    "~" => bar.glide = :continues
    "segno" => bar.has_segno = true
    "coda" => bar.has_coda = true
    "fine" => bar.has_fine = true
    "to-coda" => bar.has_to_coda = true
    "DC" => bar.jump = Jump { target: :start }
    "DS" => bar.jump = Jump { target: :segno }
    "al-fine" => if edit bar.jump is some(jump) { jump.goal = :fine }
    "al-coda" => if edit bar.jump is some(jump) { jump.goal = :coda }
    "with-repeats" => if edit bar.jump is some(jump) { jump.takes_repeats = true }
    else => write_value(edit bar, word)
  }
}

// These are ":|x3", "back-to-A", "[A]", "3/4", "quarter=90", "1." and "to=60", which is a rit. or
// an accel. that goes on through each "~". There are also "pickup:1/4", "cut:3/4" and "hold:3+2",
// which is a fermata on beat 3 that adds 2. "#57" is a typed number.
fn write_value(edit bar: Bar, word: Str) {
  if word.strip_prefix(":|x") is some(times) {
    bar.closes_repeat = number(times)
  } else if word.strip_prefix("back-to-") is some(name) {
    bar.jump = Jump { target: :mark(name) }
  } else if word.strip_prefix("to=") is some(goal) {
    bar.glide = :starts(number(goal))
  } else if word.strip_prefix("pickup:") is some(text) {
    bar.short = :pickup(length(text))
  } else if word.strip_prefix("cut:") is some(text) {
    bar.short = :cut(length(text))
  } else if word.strip_prefix("hold:") is some(text) and text.cut('+') is (beat, some(adds)) {
    bar.fermata = Fermata { beat: number(beat) - 1, adds: number(adds) }
  } else if word.strip_prefix("#") is some(typed) {
    bar.number = number(typed)
  } else if word.starts_with("[") {
    bar.mark = word[1..word.size - 1]
  } else if word.has('/') {
    bar.meter = Meter.parse(word) else panic("that isn't a meter")
  } else if word.cut('=') is (name, some(bpm)) {
    bar.tempo = Tempo { bpm: number(bpm), unit: Unit.from_name(name) else panic("no such note") }
  } else {
    bar.ending.push(number(word.strip_suffix(".") else panic("no such sign")))
  }
}

fn number(text: Str) -> Int { text.to_int() else panic("that isn't a number") }
fn length(text: Str) -> Length { parse_length(text) else panic("that isn't a length") }

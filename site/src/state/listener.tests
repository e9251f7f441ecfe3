// A speaker that makes no sound, and a way for tests to ask what it was given.
import ../rules/clicks { Tone }
import ../rules/transcript { click_text, nearest_ms }
import ./speaker { Speaker }

pub data FakeSpeaker {}

pub FakeSpeaker is Speaker {
  fn wake(self) -> Speaker.wake { :ready }
  fn click(self, _time: Int, _tone: Tone) {}
  fn hush(self) {}
  fn set_volume(self, _percent: Int) {}
}

// The milliseconds from each click to the next.
pub fn heard(count: Int, after: Int = 0) -> Text {
  calls = Speaker.click.calls
  words = List.filled_by(count, ahead => {
    (click, next) = (calls[after + ahead].args, calls[after + ahead + 1].args)
    click_text(click.tone, "{(next.time - click.time) / 1000}")
  })

  words.join(" ")
}

// Each click's time, in milliseconds from the first.
pub fn heard_times() -> List<Text> {
  calls = Speaker.click.calls
  calls.map(call => click_text(call.args.tone, "{nearest_ms(call.args.time - calls[0].args.time)}"))
}

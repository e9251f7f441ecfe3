// A speaker that makes no sound, and a way for tests to ask what it was given.
import ../rules/clicks { Tone }
import ./speaker { Speaker }

pub data FakeSpeaker {}

pub FakeSpeaker is Speaker {
  fn wake(self) -> Speaker.wake { :ready }
  fn click(self, _time: Int, _tone: Tone) {}
  fn hush(self) {}
  fn set_volume(self, _percent: Int) {}
}

// The milliseconds from each click to the next, with a line before each downbeat, and brackets
// round a count-in.
pub fn heard(count: Int, after: Int = 0) -> Text {
  calls = Speaker.click.calls
  var words = List<Text>()
  for at in after..after + count {
    gap = (calls[at + 1].args.time - calls[at].args.time) / 1000
    words.push(match calls[at].args.tone {
      :downbeat => "| {gap}"
      :beat => "{gap}"
      :count_downbeat => "| ({gap})"
      :count_beat => "({gap})"
    })
  }

  words.join(" ")
}

// Time signatures, and how each one divides a bar into beats.

pub const max_notes = 32

pub type NoteValue = Int where it == 2 or it == 4 or it == 8 or it == 16
pub type NoteCount = Int where 1 <= it <= max_notes

// How much a short bar holds, in sixteenth notes.
pub type Length = Int where it >= 1

// Each beat gets one click, and lasts some number of notes. So 3/4 has the beats [1, 1, 1], 6/8 has
// [3, 3], and 7/8 may have [2, 2, 3].
pub data Meter { beats: List<NoteCount>, note: NoteValue } where 1 <= beats.size <= max_notes

pub const common_time = Meter { beats: [1, 1, 1, 1], note: 4 }

// Compound meters, such as 6/8 and 12/8, are felt in threes. Any other clicks on every note.
fn usual_beats(count: NoteCount, note: NoteValue) -> List<NoteCount> {
  is_compound = note >= 8 and count > 3 and count % 3 == 0
  if is_compound { List.filled(count / 3, 3) } else { List.filled(count, 1) }
}

// Reads a meter such as "3/4", or one that spells out its beats, such as "2+2+3/8".
pub fn Meter.parse(text: Str) -> Meter? {
  (top, some(bottom)) = text.cut('/') else return none
  note = try NoteValue.of(try bottom.trim().to_int())
  var groups = List<NoteCount>()
  for group in top.split('+') { groups.push(try NoteCount.of(try group.trim().to_int())) }

  if groups.sum(notes => Int(notes)) > max_notes { return none }
  Meter { beats: if groups is [count] { usual_beats(count, note) } else { groups }, note }
}

// The upper figure, which spells out the beats only if they aren't the usual ones.
pub fn Meter.top(self) -> Text {
  match NoteCount.of(@beats.sum(notes => Int(notes))) {
    some(count) if @beats == usual_beats(count, @note) => "{count}"
    else => @beats.map(notes => "{notes}").join("+")
  }
}

pub fn Meter.text(self) -> Text { "{@top()}/{@note}" }

// How long one of the beats is, in sixteenth notes.
pub fn Meter.sixteenths_in(self, beat: Int) -> Int {
  require 0 <= beat < @beats.size
  claim result * @note == @beats[beat] * 16

  @beats[beat] * (16 / @note)
}

pub fn Meter.sixteenths_before(self, beat: Int) -> Int {
  require 0 <= beat <= @beats.size
  claim result >= beat
  claim result * @note == @beats[..beat].sum(notes => Int(notes)) * 16

  @beats[..beat].sum(notes => Int(notes)) * (16 / @note)
}

pub fn Meter.sixteenths(self) -> Int { @sixteenths_before(@beats.size) }

// The beat that this sixteenth note of the bar is in.
pub fn Meter.beat_at(self, sixteenth: Int) -> Size {
  require 0 <= sixteenth < @sixteenths()
  claim never panics
  claim result < @beats.size
  claim @sixteenths_before(result) <= sixteenth < @sixteenths_before(result + 1)

  var beat = 0
  while @sixteenths_before(beat + 1) <= sixteenth { beat += 1 }

  beat
}

// Reads a length such as "1/4" or "3/8", if it comes to whole sixteenths.
pub fn parse_length(text: Str) -> Length? {
  (top, some(bottom)) = text.cut('/') else return none
  (count, note) = (try top.trim().to_int(), try bottom.trim().to_int())
  sixteenths = try count.checked_mul(16)
  if note < 1 or sixteenths % note != 0 { return none }
  Length.of(sixteenths / note)
}

// A length is given in this meter's own notes, or else in the longest shorter ones that make it up.
pub fn Meter.length_text(self, length: Length) -> Text {
  var note: Int = @note
  while length % (16 / note) != 0 { note *= 2 }

  "{length / (16 / note)}/{note}"
}

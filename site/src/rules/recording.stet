// Writes a click track as a WAV file, to play from a phone or to put in a recording session.
import ./clicks { Tone, sample_rate, tone_of }
import ./conductor { Beat, Plan, first_beat, next_beat }
import ./performance { Performance }
import ./tempo { minute, second }

// That makes a file of about 50 MB, which a phone can still build.
pub const max_minutes = 20

const sample_bytes = 2
const loudest = 32_767

pub data TooLong {}

// A loop is recorded up to the end of its first lap at the top speed.
pub fn record(performance: Performance, plan: Plan) -> List<u8> {
  beats = beats_of(performance, plan)
  sounds = Tone.all.map(encode)
  size = offset_of(beats[beats.size - 1].end())
  var file = header(size)
  sound_start = file.size
  file.grow_by(size, 0)
  for beat in beats {
    if not beat.clicks { continue }
    at = sound_start + offset_of(beat.start)
    sound = sounds[Int(tone_of(beat))]
    for i in 0..min(sound.size, file.size - at) { file[at + i] = sound[i] }
  }

  file
}

fn beats_of(performance: Performance, plan: Plan) -> List<Beat> {
  var beats = List<Beat>(), next = some(first_beat(performance, plan, 0, 0))
  while next is some(beat) and beat.lap <= plan.ramp.top_lap() {
    if beat.end() > max_minutes * minute { fail TooLong {} }
    beats.push(beat)
    next = next_beat(performance, plan, beat)
  }

  // A loop goes on, but nothing follows the end of the file for a fermata to bring the band back
  // to.
  edit last = beats[beats.size - 1]
  if last.phase is :added(_) { last.clicks = false }
  beats
}

fn offset_of(time: Int) -> Int { time * sample_rate / second * sample_bytes }

fn encode(tone: Tone) -> List<u8> {
  var bytes = List<u8>()
  for sample in tone.samples() {
    bytes.put_le16(u16.wrap((sample * F64(loudest)).to_int_clamped(-loudest, loudest)))
  }

  bytes
}

fn header(sound_size: Int) -> List<u8> {
  var bytes = List<u8>()
  bytes.extend("RIFF")
  bytes.put_le32(u32(36 + sound_size))  // The rest of the header is 36 bytes.
  bytes.extend("WAVEfmt ")
  bytes.put_le32(16)  // The format takes 16 bytes.
  bytes.put_le16(1)   // It's plain PCM.
  bytes.put_le16(1)   // It has one channel.
  bytes.put_le32(sample_rate)
  bytes.put_le32(sample_rate * sample_bytes)
  bytes.put_le16(sample_bytes)
  bytes.put_le16(8 * sample_bytes)
  bytes.extend("data")
  bytes.put_le32(u32(sound_size))
  bytes
}

// Metronome markings. Times are whole microseconds throughout the rules, so that they add up
// exactly.

pub const second = 1_000_000
pub const minute = 60 * second

// The note that a marking counts.
pub table Unit   | sixteenths: Int | label: Str {
  eighth         | 2               | "eighth"
  quarter        | 4               | "quarter"
  dotted_quarter | 6               | "dotted quarter"
  half           | 8               | "half"
}

pub const min_bpm = 20
pub const max_bpm = 400

pub type Bpm = Int where min_bpm <= it <= max_bpm, "A tempo is from 20 to 400."
pub data Tempo { bpm: Bpm, unit: Unit = :quarter }

pub const min_speed = 25
pub const max_speed = 200

// A percentage of the written tempo.
pub type Speed = Int where min_speed <= it <= max_speed, "A speed is from 25% to 200%."

pub const full_speed: Speed = 100
pub const moderate = Tempo { bpm: 120 }

// How long some sixteenth notes last, with `bpm` of `unit` to the minute.
pub fn duration(sixteenths: Int, bpm: Int, unit: Unit) -> Int {
  require bpm > 0

  // It's their share of a minute, rounded down to a microsecond.
  spec in_a_minute = bpm * unit.sixteenths
  claim if sixteenths >= 0 {
    0 <= 60_000_000 * sixteenths - result * in_a_minute < in_a_minute
  }

  minute * sixteenths / (bpm * unit.sixteenths)
}

pub fn at_speed(written_length: Int, speed: Speed) -> Int {
  claim if speed == full_speed { result == written_length }
  claim if written_length >= 0 { 0 <= written_length * 100 - result * speed < speed }

  written_length * full_speed / speed
}

// What a metronome would show at this speed, to the nearest whole number.
pub fn bpm_at_speed(bpm: Int, speed: Speed) -> Int { (bpm * speed + full_speed / 2) / full_speed }

// A marking means what it says: that many of its notes fill a minute.
pub proof fn fills_a_minute(tempo: Tempo) {
  claim duration(tempo.bpm * tempo.unit.sixteenths, tempo.bpm, tempo.unit) == 60_000_000
}

// Shows a time to the nearest tenth of a second, as in "1:07.5".
pub fn clock_text(time: Int) -> Text {
  tenths = (time + second / 20) / (second / 10)
  "{tenths / 600}:{(tenths / 10 % 60).zero_pad(2)}.{tenths % 10}"
}

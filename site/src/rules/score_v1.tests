import json
import ./pulse { pulse_at }
import ./shorthand { bars_of }
import ./tangles { tangled_bars }

// Each bar that starts a glide gets the old sign, whatever its goal.
fn as_first_saved(bars: [Bar]) -> ScoreV1 {
  saved = json.encode(Score { title: "Old", bars })
  var old = json.decode<ScoreV1>(saved.replace(`"stet_version":2,`, ""))
  for at, bar in bars { old.bars[at].starts_glide = bar.glide is some(:starts(_)) }

  old
}

fn opened(old: ScoreV1) -> List<Bar> { json.decode<Score>(json.encode(old)).bars }

fn reopened(written: Str) -> List<Bar> {
  opened(as_first_saved(bars_of(written.replace("sign", "to=20"))))
}

test "an old sign reaches up to the next tempo, and is dropped if there isn't one" {
  expect reopened("-, sign, -, sign, quarter=80 sign, quarter=80, sign, -")
    == bars_of("-, to=80, ~, ~, quarter=80 to=80, quarter=80, -, -")
}

test "an old goal is counted in its own marking's note, even if that couldn't be typed" {
  expect reopened("eighth=20 sign, half=400 sign, eighth=20")
    == bars_of("eighth=20 to=1600, half=400 to=5, eighth=20")
}

// A plain model of the old rule, which reads the piece once from the top. It lays out every
// sixteenth note's tempo, and goes back over a glide when it gets to the end of one.
fn modeled_tempos(bars: [BarV1]) -> List<List<Int>> {
  var meter = Meter { beats: [1, 1, 1, 1], note: 4 }, tempo = Tempo { bpm: 120 }
  var notes = List<Int>(), beats = List<List<Int>>()
  var glide_start: Int? = none
  for bar in bars {
    if bar.tempo is some(next) {
      if glide_start.take() is some(start) {
        change = next.bpm * next.unit.sixteenths / tempo.unit.sixteenths - tempo.bpm
        length = notes.size - start
        for done in 0..length { notes[start + done] += change * done / length }
      }

      tempo = next
    }

    if bar.meter is some(next) { meter = next }
    if bar.starts_glide and glide_start is none { glide_start = notes.size }
    var starts = List<Int>()
    for count in meter.beats {
      starts.push(notes.size)
      notes.grow_by(count * 16 / meter.note, tempo.bpm)
    }

    beats.push(starts)
  }

  beats.map(starts => starts.map(start => notes[start]))
}

test "an old piece keeps the tempo of every beat, and all of its other signs" (seed: u64) {
  written = tangled_bars(seed)
  old = as_first_saved(written)
  bars = opened(old)
  expect bars.map(bar => Bar { ..bar, glide: none })
    == written.map(bar => Bar { ..bar, glide: none })
  for at, expected in modeled_tempos(old.bars) {
    pulse = pulse_at(bars, at)
    expect List.filled_by(pulse.meter.beats.size, beat => pulse.bpm(beat)) == expected
  }
}

import ./shorthand { bars_of }
import ./tempo { Bpm }
import ./tangles { tangle, tangled_bars }

// The tempo of every beat, with a line between bars.
fn tempos(written: Str) -> Text {
  bars = bars_of(written)
  List
    .filled_by(bars.size, at => { beats_of(bars, at, at + 1).map(bpm => "{bpm}").join(" ") })
    .join(" | ")
}

test "a piece is in 4/4 at 120 until it says otherwise" {
  expect tempos("-, 2/4 quarter=90, -") == "120 120 120 120 | 90 90 | 90 90"
}

test "a glide changes evenly, and arrives at its goal" {
  expect tempos("2/4 quarter=100, to=50, ~ 3/4, quarter=50")
    == "100 100 | 100 90 | 80 70 60 | 50 50 50"
  expect tempos("2/4 quarter=60 to=100, ~, half=50") == "60 70 | 80 90 | 50 50"
}

test "a glide that follows another starts from the marking again" {
  expect tempos("2/4 to=60, to=60, quarter=90 to=100") == "120 90 | 120 90 | 90 95"
}

test "a rit. at a Fine slows down, though a faster trio is written next" {
  expect tempos("quarter=120, to=60 fine, quarter=160, DC al-fine")
    == "120 120 120 120 | 120 105 90 75 | 160 160 160 160 | 160 160 160 160"
}

test "a rit. in a first ending doesn't run on into the second" {
  expect tempos("2/4, 1. :| to=60, 2., quarter=60") == "120 120 | 120 90 | 120 120 | 60 60"
}

test "a rit. is heard before an a tempo, and in the last bars" {
  expect tempos("-, to=60, ~, {each("-", "quarter=120")}")
    == "120 120 120 120 | 120 113 105 98 | 90 83 75 68 | 120 120 120 120"
  expect tempos("2/4, to=60") == "120 120 | 120 90"
}

test "an eighth note keeps its length through a change of meter" {
  bars = bars_of("4/4 quarter=60, 6/8, 2+2+3/8")
  expect [0, 1, 2].map(at => pulse_at(bars, at).bar_length()) == [4_000_000, 3_000_000, 3_500_000]
  expect pulse_at(bars, 2).beat_length(2) == 1_500_000
}

test "a glide is spread over the notes that its bars really hold" {
  expect tempos("-, to=60, ~ cut:2/4, -")
    == "120 120 120 120 | 120 110 100 90 | 80 70 | 120 120 120 120"
  expect tempos("6/8 quarter=100 pickup:1/8 to=30, ~") == "100 | 90 60"
}

test "a fermata takes no share of a glide, and is as long as its own beat there" {
  expect tempos("to=60, ~ cut:2/4 hold:2+1") == "120 110 100 90 | 80 70"
  expect pulse_at(bars_of("2/4 to=40 hold:2+3"), 0).bar_length() == 500_000 + 4 * 750_000
}

// A plain model, which reads the piece once from the top. It lays out every sixteenth note's tempo,
// and goes back over a glide when it gets to the end of one.
fn modeled_tempos(bars: [Bar]) -> List<List<Int>> {
  var meter = Meter { beats: [1, 1, 1, 1], note: 4 }, tempo = Tempo { bpm: 120 }
  var notes = List<Int>(), beats = List<List<Int>>()
  var start = 0, goal = 0
  for at, bar in bars {
    if bar.tempo is some(next) { tempo = next }
    if bar.meter is some(next) { meter = next }
    if bar.glide is some(:starts(written)) {
      start = notes.size
      goal = written
    }

    var starts = List<Int>()
    for count in meter.beats {
      starts.push(notes.size)
      notes.grow_by(count * 16 / meter.note, tempo.bpm)
    }

    beats.push(starts)
    if bar.glide is not none and bars.get(at + 1)?.glide != :continues {
      length = notes.size - start
      for done in 0..length { notes[start + done] += (goal - tempo.bpm) * done / length }
    }
  }

  beats.map(starts => starts.map(note => notes[note]))
}

test "every beat has the tempo that a plain model gives it" (seed: u64) {
  bars = tangled_bars(seed)
  for at, expected in modeled_tempos(bars) {
    pulse = pulse_at(bars, at)
    expect List.filled_by(pulse.meter.beats.size, beat => pulse.bpm(beat)) == expected
  }
}

fn beats_of(bars: [Bar], first: Size, end: Size) -> List<Int> {
  var beats = List<Int>()
  for at in first..end {
    pulse = pulse_at(bars, at)
    for beat in pulse.first_beat()..=pulse.last_beat() { beats.push(pulse.bpm(beat)) }
  }

  beats
}

test "in any music, a glide heads for its own goal, and changes no beat outside its bars" (
  seeds: (u64, u64),
  from: Bpm,
  goal: Bpm,
  more: u8,
) {
  (before, after, later_bars) = (tangle(seeds.0), tangle(seeds.1), Int(more) % 4)
  steady = bars_of("{before}, 4/4 quarter={from}{", -".repeat(later_bars)}, {after}")
  bars = bars_of("{before}, 4/4 quarter={from} to={goal}{", ~".repeat(later_bars)}, {after}")
  first = bars_of(before).size
  end = first + 1 + later_bars
  expect beats_of(bars, 0, first) == beats_of(steady, 0, first)
  expect beats_of(bars, end, bars.size) == beats_of(steady, end, bars.size)

  // It never turns back or overshoots, and its last step to the goal is as small as the others.
  way = beats_of(bars, first, end) + [goal]
  expect way[0] == from
    and way == (if goal < from { way.sorted().reversed() } else { way.sorted() })
  for at in 1..way.size {
    expect (way[at] - way[at - 1]).abs() <= (goal - from).abs().ceil_div(way.size - 1)
  }
}

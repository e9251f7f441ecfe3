import codec
import ./performance { perform }
import ./ramp { Ramp, steady }
import ./score { Span }
import ./shorthand { bars_of }

const two_laps = Plan {
  span: Span { first: 0, last: 0 },
  loops: true,
  ramp: Ramp { start: 50, step: 50, goal: 100 },
  count_in: 1,
  counts_every_lap: false,
}

// When a sound follows a silence, in milliseconds.
fn onsets(file: [u8]) -> List<Int> {
  var found = List<Int>(), last_sound = -1000
  for sample in 0..(file.size - 44) / 2 {
    if file.le16(44 + 2 * sample) == 0 { continue }
    if sample - last_sound > 100 { found.push(sample * 1000 / 22_050) }
    last_sound = sample
  }

  found
}

test "a recording has the count-in, and a lap at each speed" {
  file = record(perform(bars_of("2/4 quarter=300")), two_laps)
  expect onsets(file) == [0, 400, 800, 1200, 1600, 1800]
  expect file.size == 44 + 2 * 2 * 22_050

  // Python's wave module writes this header for two seconds of such sound.
  expect codec.hex(file[..44])
    == "52494646ac58010057415645666d742010000000010001002256000044ac0000020010006461746188580100"
}

test "a recording is silent where the click is, and brings nobody back at its end" {
  plan = Plan { ..two_laps, span: Span { first: 0, last: 1 }, count_in: 0 }
  file = record(perform(bars_of("2/4 quarter=300 pickup:1/8, hold:2+2")), plan)
  expect onsets(file) == [200, 600, 1400, 1800, 2000, 2200, 2400]
  expect file.size == 44 + 2 * 3 * 22_050
}

test "a recording that would be enormous is refused" {
  expect record(perform(bars_of("32/2 eighth=20")), two_laps) fails TooLong {}
}

test "a recording may last 20 minutes, and no longer" {
  // Each bar lasts a minute.
  performance = perform(bars_of("20/4 quarter=20, :|x10, 1/16"))
  plan = Plan {
    ..two_laps,
    span: Span { first: 0, last: 19 },
    loops: false,
    ramp: steady,
    count_in: 0,
  }

  expect beats_of(performance, plan).size == 400
  expect record(performance, Plan { ..plan, span: Span { first: 0, last: 20 } }) fails TooLong {}
}

import ./clicks { tone_of }
import ./examples
import ./performance { perform }
import ./ramp { steady }
import ./shorthand { bars_of }
import ./transcript { click_text, nearest_ms }

fn loop_of(first: Size, last: Size) -> Plan {
  Plan {
    span: Span { first, last },
    loops: true,
    ramp: steady,
    count_in: 1,
    counts_every_lap: true,
  }
}

// Writes down the first beats that are given a label, or all of them if there are fewer.
fn transcribe(written: Str, plan: Plan, count: Int, label_of: fn(Beat) -> Text?) -> Text {
  performance = perform(bars_of(written))
  var words = List<Text>(), next = some(first_beat(performance, plan, 0, 0))
  while words.size < count and next is some(beat) {
    if label_of(beat) is some(label) { words.push(click_text(tone_of(beat), label)) }
    next = next_beat(performance, plan, beat)
  }

  words.join(" ")
}

// Each beat's length in milliseconds.
fn lengths(written: Str, plan: Plan, count: Int) -> Text {
  transcribe(written, plan, count, beat => "{beat.length / 1000}")
}

// Each click's beat, and its time in milliseconds.
fn clicks(written: Str, plan: Plan, count: Int) -> Text {
  transcribe(written, plan, count, beat => {
    if beat.clicks { "{beat.index + 1}@{nearest_ms(beat.start)}" } else { none }
  })
}

test "the count-in has the meter and tempo of the loop's first bar" {
  written = "4/4 quarter=120, 2+3/8 quarter=60, -, 2/4 quarter=240"
  expect lengths(written, loop_of(2, 3), 8)
    == "| (1000) (1500) | 1000 1500 | 250 250 | (1000) (1500)"
}

test "after a jump, that's where the jump lands, and not the bar that was played before it" {
  written = "3/4 quarter=60 fine, 2/4 quarter=120 DC al-fine"
  expect lengths(written, loop_of(2, 2), 6) == "| (1000) (1000) (1000) | 1000 1000 1000"
}

test "a count-in to the middle of a rit. is steady, at the tempo reached there" {
  written = "2/4 quarter=120 to=40, ~, quarter=40"
  expect lengths(written, loop_of(1, 1), 4) == "| (750) (750) | 750 1000"
}

test "a count-in to the bar after a rit. is a tempo" {
  performance = perform(bars_of("quarter=120, to=60, ~, [B]"))
  expect [2, 3].map(bar => first_beat(performance, loop_of(bar, 3), 0, 0).bpm) == [90, 120]
}

test "each lap is faster until the goal, and so is its count-in" {
  plan = Plan { ..loop_of(0, 0), ramp: Ramp { start: 50, step: 30, goal: 100 } }
  expect lengths("1/4 quarter=60", plan, 8)
    == "| (2000) | 2000 | (1250) | 1250 | (1000) | 1000 | (1000) | 1000"
}

test "the count-in can be two bars, none, or only before the first lap" {
  once = Plan { ..loop_of(0, 0), count_in: 2, counts_every_lap: false }
  expect lengths("1/4", once, 5) == "| (500) | (500) | 500 | 500 | 500"
  expect lengths("1/4", Plan { ..loop_of(0, 0), count_in: 0 }, 2) == "| 500 | 500"
}

test "a plan that doesn't loop comes to an end" {
  expect lengths("2/4 :|", Plan { ..loop_of(0, 1), loops: false }, 99)
    == "| (500) (500) | 500 500 | 500 500"
}

test "a count-in has its whole bars, and then a pickup's missing start" {
  expect clicks("pickup:1/4, -", loop_of(0, 1), 9)
    == "| (1@0) (2@500) (3@1000) (4@1500) | (1@2000) (2@2500) (3@3000) 4@3500 | 1@4000"
  expect clicks("pickup:1/4, -", Plan { ..loop_of(0, 1), count_in: 0 }, 2) == "4@0 | 1@500"
  expect clicks("2/4 cut:1/8, -", Plan { ..loop_of(0, 1), count_in: 2 }, 6)
    == "| (1@0) (2@500) | (1@1000) (2@1500) | 1@2000 | 1@2250"
}

test "part of a beat takes its share of the time, and clicks only if the beat starts in it" {
  expect clicks("6/8 dotted_quarter=60 pickup:1/8, -", loop_of(0, 1), 5)
    == "| (1@0) (2@1000) | (1@2000) (2@3000) | 1@4000"
  expect clicks("pickup:3/8, cut:5/16, -", Plan { ..loop_of(0, 2), count_in: 0 }, 4)
    == "4@250 | 1@750 2@1250 | 1@1375"
}

test "a later lap has a pickup's missing start, at its own speed" {
  ramp = Ramp { start: 50, step: 50, goal: 100 }
  expect clicks("2/4 pickup:1/4, -", Plan { ..loop_of(0, 1), count_in: 0, ramp }, 6)
    == "2@0 | 1@1000 2@2000 | (1@3000) 2@3500 | 1@4000"
}

test "that's left out only after a cut bar of just that length" {
  (last, expected) = each(
    ("cut:2/4", "3@0 | 1@500 2@1000 3@1500 | 1@2000"),
    ("4/4 cut:2/4", "3@0 | 1@500 2@1000 3@1500 | 1@2000"),
    ("cut:1/4", "3@0 | 1@500 | (1@1000) (2@1500) 3@2000"),
    ("2/4", "3@0 | 1@500 2@1000 | (1@1500) (2@2000)"),
    ("pickup:2/4", "3@0 2@500 3@1000 | (1@1500) (2@2000)"),
  )
  expect clicks("3/4 pickup:1/4, {last}", Plan { ..loop_of(0, 1), count_in: 0 }, 5) == expected
}

test "a fermata adds silent beats, and the last has a count-in click" {
  plan = Plan { ..loop_of(0, 1), loops: false, count_in: 0 }
  expect clicks("hold:3+2, -", plan, 6) == "| 1@0 2@500 3@1000 (3@2000) 4@2500 | 1@3000"
  expect clicks("2+3/8 cut:3/8 hold:2+2, -", plan, 4) == "| 1@0 2@500 (2@1500) | 1@2250"
}

test "a fermata has no click if nothing follows it" {
  plan = Plan { ..loop_of(0, 0), count_in: 0 }
  expect clicks("2/4 hold:2+1, -", plan, 4) == "| 1@0 2@500 (2@1000) | 1@1500"
  expect clicks("2/4 hold:2+1", Plan { ..plan, loops: false }, 4) == "| 1@0 2@500"
  expect clicks("2/4 hold:1+1", Plan { ..plan, loops: false }, 4) == "| 1@0 (1@500) 2@1000"
}

test "a fermata follows the loop's speed, and isn't in its count-in" {
  plan = Plan { ..loop_of(0, 0), ramp: Ramp { start: 50, step: 0, goal: 50 } }
  expect clicks("hold:3+2", plan, 10)
    == "| (1@0) (2@1000) (3@2000) (4@3000) | 1@4000 2@5000 3@6000 (3@8000) 4@9000 | (1@10000)"
}

test "every downbeat clicks at just the time that the played track and the chart give" {
  performance = perform(each(examples.night_ferry, examples.minuet).bars)
  plan = Plan { ..loop_of(0, performance.played.size - 1), loops: false, count_in: 0 }
  var starts = List<Int>()
  var downbeats = List<Int>()
  var next = some(first_beat(performance, plan, 0, 0))
  while next is some(beat) {
    if beat.bar == starts.size { starts.push(beat.start) }
    if beat.clicks and tone_of(beat) == :downbeat { downbeats.push(beat.start) }
    next = next_beat(performance, plan, beat)
  }

  expect starts == performance.played.map(bar => bar.start)
  expect downbeats == performance.played.filter(bar => not bar.name.is_pickup).map(bar => bar.start)
}

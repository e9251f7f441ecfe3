import ./names { find_shared_number, modeled_labels }
import ./outcome { said_of }
import ./performance { perform }
import ./shorthand { bars_of, plain_bars }
import ./tangles { renumbered, tangled_bars, uneven_bars }

test "bars and signs that do nothing are doubted" {
  expect said_of("segno |:, 1. :|, 2. to-coda, DS al-coda, coda to=60, half=30") == ""
  expect said_of("fine, DC al-fine, -, -") == "Bars 3–4 will never be played."
  expect said_of("|:, |:, :|") == "The repeat that starts in bar 1 has no end."
  expect said_of("-, 1. :| DC, 2.") == "The jump in bar 2 is never taken."
  expect said_of("to-coda, DC, coda") == "No jump “al Coda” reaches the To Coda in bar 1."
  expect said_of("fine, DC") == "No jump “al Fine” reaches the Fine in bar 1."
  expect said_of("-, to=60") == ""
}

test "a range of unplayed bars is split wherever the numbers don't count on" {
  expect said_of("#57, fine, -, DC al-fine, #101, -, #5, #200")
    == "Bars 101–102 will never be played. Bar 5 will never be played. Bar 200 will never be played."
  expect said_of("#150, fine, DC al-fine, #101, #200")
    == "Bar 101 will never be played. Bar 200 will never be played."
  expect said_of("fine, DC al-fine, -, -, -") == "Bars 3–5 will never be played."
  expect said_of("fine, DC al-fine, -, #4, pickup:1/4, -, pickup:1/4, #9")
    == "Bars 3–5 will never be played. Pickup to 9 through bar 9 will never be played."
}

// Reads "Bar 5", "Bars 3–5" or "Pickup to 3 through bar 4" as someone with the parts would, and
// gives the label of every bar that it names. A pickup is within a range if both its neighbors are.
fn labels_named(title: Str, labels: [Text]) -> List<Text> {
  words = title.lower_ascii().replace("bars ", "").replace("bar ", "").replace("the ", "")
  ends = words.replace(" through ", "–").split_text("–").list().map(rank)
  var named = List<Text>()
  for it in ends[0]..=ends[ends.size - 1] {
    label = if it % 2 == 0 { "{it / 2}" } else { "pickup to {(it + 1) / 2}" }
    if it % 2 == 0 or labels.has(label) { named.push(label) }
  }

  named
}

// A pickup comes just before the bar that it's named for.
fn rank(label: Str) -> Int {
  number = label.replace("pickup to ", "").to_int() else panic("a label ends in a number")
  if label.starts_with("pickup") { 2 * number - 1 } else { 2 * number }
}

test "however bars are numbered, the warnings name every unplayed one and no other" (seed: u64) {
  bars = renumbered(bars_of("fine, DC al-fine") + uneven_bars(seed), seed)
  if find_shared_number(bars) is not none { return }
  performance = perform(bars) catch _ { return }
  labels = modeled_labels(bars)
  var named = List<Text>(), unplayed = List<Text>()
  for at, label in labels {
    if performance.played.all(bar => bar.written != at) { unplayed.push(label) }
  }

  for doubt in doubts(performance) {
    title = doubt.text.strip_suffix(" will never be played.") else continue
    named.append(labels_named(title, labels))
  }

  expect named == unplayed
}

test "a rit. to the tempo that it began at is doubted" {
  expect said_of("quarter=120, to=120, quarter=120")
    == "The rit. or accel. in bar 2 changes no beat on its way to 120."
}

test "a rit. or accel. is doubted just when it can't be heard" (seed: u64) {
  bars = tangled_bars(seed).map(bar => Bar { meter: bar.meter, tempo: bar.tempo, glide: bar.glide })
  doubted = doubts(perform(bars)).map(doubt => doubt.bar)
  var is_heard = false
  for at, bar in reverse bars {
    pulse = pulse_at(bars, at)
    for beat in 0..pulse.meter.beats.size {
      if pulse.bpm(beat) != pulse.tempo.bpm { is_heard = true }
    }

    expect doubted.has(at) == (bar.glide is some(:starts(_)) and not is_heard)
    if bar.glide != :continues { is_heard = false }
  }
}

test "a repeat that overlaps a last ending is played in full, and isn't doubted" {
  (size, times) = (each(1..=3), each(2, 3))
  var bars = bars_of("|:, 1. :|, {plain_bars(4)}")
  first = each(2, 3)
  bars[first].opens_repeat = true
  bars[first + size - 1].closes_repeat = times
  for at in 2..each(2..=bars.size) { bars[at].ending = [2] }
  performance = perform(bars)
  passes = performance.passes_by_bar()
  expect passes[first..first + size].all(it => it.size == times)
  expect doubts(performance).is_empty()
}

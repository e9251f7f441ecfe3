import ./shorthand { bars_of }

// The numbers of the first forty bars that are played.
fn order(written: Str) -> Text {
  bars = bars_of(written)
  var numbers = List<Text>(), next = first_place(bars)
  while numbers.size < 40 and next is some(place) {
    numbers.push("{place.bar + 1}")
    next = next_place(bars, place)
  }

  numbers.join(" ")
}

test "a repeat goes back to its opening sign" {
  expect order("-, -, -") == "1 2 3"
  expect order("-, |:, :|, -") == "1 2 3 2 3 4"
  expect order("-, |: :|x4, -") == "1 2 2 2 2 3"
  expect order("|:, :|, |:, :|x3") == "1 2 1 2 3 4 3 4 3 4"
}

test "with no opening sign, a repeat goes to the start, or to the end of the repeat before it" {
  expect order("-, :|, -, :|") == "1 2 1 2 3 4 3 4"
  expect order("|:, |:, :|, :|") == "1 2 3 2 3 4 4"
}

test "each round takes its own ending" {
  expect order("|:, 1., 1. :|, 2., -") == "1 2 3 1 4 5"
  expect order("|:, 1. 2. :|, 3.") == "1 2 1 2 1 3"
  expect order("|:, 1. 3. :|, 2. :|, 4., -") == "1 2 1 3 1 2 1 4 5"
  expect order("|:, 1. :|, 2., |:, 1. :|, 2.") == "1 2 1 3 4 5 4 6"
}

test "the last ending needs no bracket" {
  expect order("|:, 1. 2. :|, -") == "1 2 1 2 1 3"
  expect order("|:, 1. :|") == "1 2 1"
}

test "a plain jump is taken once, to the nearest sign or mark" {
  expect order("-, DC, -") == "1 2 1 2 3"
  expect order("segno, segno, DS, segno") == "1 2 3 2 3 4"
  expect order("[A], [B], [C], back-to-B") == "1 2 3 4 2 3 4"
  expect order("-, segno DS, DC") == "1 2 2 3 1 2 3"
}

test "a plain jump that was leapt over is still taken when it's reached" {
  expect order("to-coda, DC al-coda, segno, DS, coda, DS") == "1 2 1 5 6 3 4 3 4 5 6"
}

test "Fine and To Coda count only after a jump that names them" {
  expect order("-, fine, DC al-fine") == "1 2 3 1 2"
  expect order("-, fine to-coda, DC, coda") == "1 2 3 1 2 3 4"
  expect order("-, segno fine, to-coda, DS al-coda, coda, -") == "1 2 3 4 2 3 5 6"
}

test "after a jump, repeats are left out and the last ending is taken, unless it says otherwise" {
  expect order("|:, 1. :|, 2. fine, DC al-fine") == "1 2 1 3 4 1 3"
  expect order("-, |:, :|, DC") == "1 2 3 2 3 4 1 2 3 4"
  expect order("|:, :| fine, DC al-fine with-repeats") == "1 2 1 2 3 1 2 1 2"
  expect order("|: to-coda, :|, DC al-coda with-repeats, coda") == "1 2 1 2 3 1 2 1 4"
}

test "music that's new after a jump takes its repeats" {
  expect order("to-coda, DC al-coda, coda |:, :|") == "1 2 1 3 4 3 4"
  expect order("DC, |: :|") == "1 1 2 2"
}

test "a jump inside a repeat waits for the last round" {
  expect order("fine, |:, :| DC al-fine") == "1 2 3 2 3 1"
}

test "a jump from the second ending can lead to a third" {
  expect order("segno |:, 1. :|, 2. DS, 3., -") == "1 2 1 3 1 4 5"
}

test "a jump into an ending plays that ending" {
  expect order("|:, 1. segno :|, 2., DS") == "1 2 1 3 4 2 1 3 4"
}

test "a Fine in the coda is still sought after a jump on the way there" {
  expect order("to-coda, DC al-coda, coda fine, DC al-fine") == "1 2 1 3 4 1 2 1 3"
}

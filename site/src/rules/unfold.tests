import ./shorthand { bars_of, plain_bars }

test "a jump in search of a Fine that it never meets is endless" {
  expect unfold(bars_of("-, DC al-fine")) fails :endless([0, 1])
  expect unfold(bars_of("fine, segno, DS al-fine, -")) fails :endless([1, 2])
  expect unfold(bars_of("[A], back-to-A al-fine, fine")) fails :endless([0, 1])
}

test "a Fine in a first ending is met only if the jump takes the repeats" {
  expect unfold(bars_of("|:, 1. fine :|, 2., DC al-fine")) fails :endless([0, 2, 3])
  expect unfold(bars_of("|:, 1. fine :|, 2., DC al-fine with-repeats")).size == 7
}

test "a coda that leads back into its own jump is endless" {
  expect unfold(bars_of("to-coda, -, coda, DC al-coda")) fails :endless([0, 2, 3])
  expect unfold(bars_of("-, DC al-coda, coda")) fails :endless([0, 1])
}

test "a sign with nowhere to go is refused" {
  expect unfold(bars_of("-, DS, segno")) fails :no_target(1)
  expect unfold(bars_of("[A], back-to-B, [B]")) fails :no_target(1)
  expect unfold(bars_of("coda, to-coda, DC al-coda")) fails :no_coda(1)
}

test "a piece in which no bar comes up is refused" {
  expect unfold(bars_of("2.")) fails :nothing_played
}

test "a piece may unfold to 2,000 bars, and no more" {
  longest = "{plain_bars(124)}, :|x16"
  expect unfold(bars_of(longest)).size == 2000
  expect unfold(bars_of("{longest}, -")) fails :too_long
}

test "an ending as long as the longest piece can be skipped" {
  expect unfold(bars_of("-" + ", 2.".repeat(499))).size == 1
}

test "an endless piece that passes 2,000 bars before it comes round is still found out" {
  bars = plain_bars(124)
  expect unfold(bars_of("{bars}, :|x8 DC al-fine with-repeats")) fails :endless(_)
  expect unfold(bars_of("{bars}, :|x8, DC al-fine with-repeats")) fails :endless(_)
}

test "the search gives up after 16,000 bars, which takes more than one jump" {
  expect unfold(
    bars_of("{plain_bars(498)}, :|x16 DC with-repeats, DC al-fine with-repeats")
  ) fails :too_long
}

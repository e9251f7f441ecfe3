import ./shorthand { bars_of }
import ./unfold { unfold }

fn passes_of(written: Str) -> List<Int> {
  bars = bars_of(written)
  number_passes(bars, unfold(bars))
}

test "passes go on counting after a jump" {
  expect passes_of("-, segno |:, :|, DS") == [1, 1, 1, 2, 2, 1, 3, 3, 2]
}

test "an ending is on the same pass as the bars that lead into it" {
  expect passes_of("|:, 1. :|, 2., 2., DC") == [1, 1, 2, 2, 2, 1, 3, 3, 3, 2]
}

test "an ending that's jumped to keeps up with the jump, and never has the same pass twice" {
  expect passes_of("|:, 1. segno :|, 2., |: :|x4 DS") == [1, 1, 2, 2, 1, 2, 3, 4, 4, 3, 3, 5]
  expect passes_of("|:, 1. :|, 2. segno, DS") == [1, 1, 2, 2, 1, 3, 2]
}

test "an ending that opens the next repeat is numbered as any other ending is" {
  expect passes_of("|:, 1. :|, 2. |:, -, :|") == [1, 1, 2, 2, 1, 1, 3, 2, 2]
}

import ./doubts { doubts }
import ./shorthand { bars_of, plain_bars }
import ./tangles { between_segno_and_coda, pick_bar }

// Why a piece is refused, or else its warnings.
pub fn said_of(written: Str) -> Text {
  bars = bars_of(written)
  performance = perform(bars) catch refusal {
    explanation = explain(bars, refusal)
    return "{explanation.title}. {explanation.detail}"
  }

  doubts(performance).map(doubt => doubt.text).join(" ")
}

test "an endless piece is blamed on the jump that it never gets past" {
  expect said_of("to-coda, DC al-coda, coda, DC al-fine")
    == "The jump in bar 4 would repeat forever. "
      + "D.C. al Fine goes back to bar 1, but no Fine stops it, so it comes round to bar 4 again."
  expect said_of("to-coda, segno, DC al-coda, coda, DS al-coda")
    .starts_with("The jump in bar 5 would")
  expect said_of("to-coda, coda, DC al-coda").contains("its coda doesn't lead past the jump")
  expect said_of("-, DC al-coda, coda").contains("no To Coda leads out")
}

test "a sign with nowhere to go is told what it lacks" {
  expect said_of("-, DS").starts_with("The jump in bar 2 has nowhere to go. Put a segno")
  expect said_of("back-to-B").contains("Put the mark B")
  expect said_of("-, to-coda").starts_with("The To Coda in bar 2 has nowhere to go.")
}

test "bars are called what they are in the parts" {
  (written, expected) = each(
    ("-, DS", "The jump in bar 2 has nowhere to go."),
    ("pickup:1/4 to-coda, -", "The To Coda in the pickup to 1 has"),
    (
      "-, DC al-fine",
      "back to the pickup to 1, but no Fine stops it, so it comes round to bar 2 again.",
    ),
    ("fine, DC al-fine, pickup:1/4, -", "Pickup to 3 through bar 3 will never be played."),
    ("|:", "The repeat that starts in bar 1 has no end."),
    ("-, 1. :| DC, 2.", "The jump in bar 2 is never taken."),
    ("to-coda, DC, coda", "reaches the To Coda in bar 1."),
    ("fine, DC", "reaches the Fine in bar 1."),
    ("cut:1/4 to=60", "The rit. or accel. in bar 1 changes no beat"),
  )
  opening = if written.starts_with("pickup") { "" } else { "pickup:1/4, " }
  expect said_of(opening + written).contains(expected)
}

test "the limit on played bars counts pickups" {
  written = "pickup:1/4, -, ".repeat(62) + ":|x16"
  expect said_of(written) == ""
  expect said_of(written + ", pickup:1/4").contains("more than 2,000 bars and pickups")
}

const signs_and_jumps: List<List<Text>> = [
  ["-", "|:", ":|", "1.", "1. :|", "2.", "segno", "fine", "coda", "to-coda"],
  ["-", "-", "-", "DC", "DS al-fine", "DS al-coda", "DC al-coda with-repeats"],
]

test "however the signs are tangled, a refusal blames a jump that's never used up" (
  picks: List<(u8, u8)>,
) {
  middle = picks.map(((sign, jump)) => pick_bar(signs_and_jumps, [Int(sign), Int(jump)]))
  bars = bars_of(between_segno_and_coda(middle))
  _ = perform(bars) catch refusal {
    if refusal is :too_long { return }
    culprit = explain(bars, refusal).culprit else panic("an endless piece has a culprit")
    expect refusal is :endless(_) and bars[culprit].jump?.goal is some(:fine | :coda)
  }
}

test "a piece's one endless jump is pointed out, however long the piece is" {
  (size, times) = (each(2, 126, 500), each(2, 8, 16))
  jump = "DC {each("al-fine", "al-coda")} {each("-", "with-repeats")}"
  expect said_of("{plain_bars(size - 1)}, :|x{times} {jump}")
    .starts_with("The jump in bar {size} would repeat forever")
}

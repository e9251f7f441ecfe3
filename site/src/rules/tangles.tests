// Makes up pieces that are crowded with signs, which a generated list of bars seldom is.
import random
import ./score { Bar }
import ./shorthand { bars_of }

// A bar gets one choice from each row.
const choices: List<List<Text>> = [
  ["-", "-", "[A]"],
  ["-", "-", "-", "3/4", "6/8", "2+2+3/8", "1/2", "5/16"],
  [
    "-", "-", "-", "-", "-", "quarter=120", "quarter=120", "dotted_quarter=67", "half=400",
    "eighth=21",
  ],
  ["-", "-", "-", "glide"],
  ["-", "-", "-", "|:", ":|", ":|x3", "1.", "1. :|", "2."],
  ["-", "-", "segno", "fine", "coda", "to-coda"],
  ["-", "-", "-", "-", "-", "-", "-", "-", "DC", "DS with-repeats", "DC al-fine", "DS al-coda"],
]

// The segno and the coda at the ends give every sign somewhere to go.
pub fn tangle(seed: u64) -> Text {
  var rng = random.new(seed), written = "segno, "
  for _ in 0..=rng.below(10) {
    for row in choices { written.add("{row[rng.below(row.size)]} ") }
    written.add(", ")
  }

  written + "coda"
}

pub fn tangled_bars(seed: u64) -> List<Bar> { bars_of(tangle(seed)) }

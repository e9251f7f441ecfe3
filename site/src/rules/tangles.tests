// Makes up pieces that are crowded with signs, which a generated list of bars seldom is.
import random
import ./pulse { meter_at }
import ./score { Bar, Fermata }
import ./shorthand { bars_of }

// A bar gets one choice from each row.
const choices: List<List<Text>> = [
  ["-", "-", "[A]"],
  ["-", "-", "-", "3/4", "6/8", "2+2+3/8", "1/2", "5/16"],
  [
    "-", "-", "-", "-", "-", "quarter=120", "quarter=120", "dotted_quarter=67", "half=400",
    "eighth=21",
  ],
  ["-", "-", "-", "|:", ":|", ":|x3", "1.", "1. :|", "2."],
  ["-", "-", "segno", "fine", "coda", "to-coda"],
  ["-", "-", "-", "-", "-", "-", "-", "-", "DC", "DS with-repeats", "DC al-fine", "DS al-coda"],
]

const glides = ["-", "-", "-", "-", "-", "-", "to=20", "to=119", "to=120", "to=400"]

// The segno and the coda at the ends give every sign somewhere to go.
pub fn tangle(seed: u64) -> Text {
  var rng = random.new(seed), written = "segno, ", glide = "-"
  for _ in 0..=rng.below(10) {
    var bar = ""
    for row in choices { bar.add("{row[rng.below(row.size)]} ") }
    goes_on = glide != "-" and not bar.has('=') and rng.below(4) > 0
    glide = if goes_on { "~" } else { glides[rng.below(glides.size)] }
    written.add("{bar}{glide}, ")
  }

  written + "coda"
}

pub fn tangled_bars(seed: u64) -> List<Bar> { bars_of(tangle(seed)) }

// The same piece, crowded with pickups, cut bars and fermatas too. Many of the lengths are whole
// quarters, so that a cut bar often makes up a pickup.
pub fn uneven_bars(seed: u64) -> List<Bar> {
  var rng = random.new(seed +% 1), bars = tangled_bars(seed)
  for at in 0..bars.size {
    meter = meter_at(bars, at)
    length = if rng.below(3) > 0 { 4 * (1 + rng.below(3)) } else { 1 + rng.below(15) }
    if length < meter.sixteenths() and rng.below(3) > 0 {
      bars[at].short = if rng.below(2) == 0 { :pickup(length) } else { :cut(length) }
    }

    beat = rng.below(6)
    if bars[at].has_start_of(meter, beat) {
      bars[at].fermata = Fermata { beat, adds: 1 + rng.below(8) }
    }
  }

  bars
}

// The same bars, with numbers typed on some. These are low, so that two bars often have one number.
pub fn renumbered(bars: [Bar], seed: u64) -> List<Bar> {
  var rng = random.new(seed +% 2), typed = bars.list()
  for edit bar in typed {
    if rng.below(4) == 0 { bar.number = 1 + rng.below(30) }
  }

  typed
}

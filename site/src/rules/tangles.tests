// Makes up pieces that are crowded with signs, which a generated list of bars seldom is.
import random
import ./pulse { meter_at }
import ./score { Bar, Fermata }
import ./shorthand { bars_of }

pub fn one_of(edit rng: random.Rng, words: [Str]) -> Text { words[rng.below(words.size)] }

// A mix is some rows of signs, and a bar gets one from each. A sign that's listed twice is twice as
// likely. Each pick may be any number, since it wraps round its row.
pub fn pick_bar(mix: [List<Text>], picks: [Int]) -> Text {
  List.filled_by(mix.size, row => mix[row][picks[row] % mix[row].size]).join(" ")
}

pub fn draw_bar(edit rng: random.Rng, mix: [List<Text>]) -> Text {
  pick_bar(mix, mix.map(row => rng.below(row.size)))
}

// A segno and a coda at the ends give every sign somewhere to go.
pub fn between_segno_and_coda(bars: List<Text>) -> Text { (["segno"] + bars + ["coda"]).join(", ") }

const every_kind: List<List<Text>> = [
  ["-", "-", "[A]"],
  ["-", "-", "-", "3/4", "6/8", "2+2+3/8", "1/2", "5/16"],
  [
    "-", "-", "-", "-", "-", "quarter=120", "quarter=120", "dotted_quarter=67", "half=400",
    "eighth=21",
  ],
  ["-", "-", "-", "|:", ":|", ":|x3", "1.", "1. :|", "2."],
  ["-", "-", "segno", "fine", "coda", "to-coda"],
  ["-", "-", "-", "-", "-", "-", "-", "-", "DC", "DS with-repeats", "DC al-fine", "DS al-coda"],
]

const glides = ["-", "-", "-", "-", "-", "-", "to=20", "to=119", "to=120", "to=400"]

pub fn tangle(seed: u64) -> Text {
  var rng = random.new(seed), bars = List<Text>(), glide = "-"
  for _ in 0..=rng.below(10) {
    bar = draw_bar(edit rng, every_kind)
    goes_on = glide != "-" and not bar.has('=') and rng.below(4) > 0
    glide = if goes_on { "~" } else { one_of(edit rng, glides) }
    bars.push("{bar} {glide}")
  }

  between_segno_and_coda(bars)
}

pub fn tangled_bars(seed: u64) -> List<Bar> { bars_of(tangle(seed)) }

// The same piece, crowded with pickups, cut bars and fermatas too. Many of the lengths are whole
// quarters, so that a cut bar often makes up a pickup.
pub fn uneven_bars(seed: u64) -> List<Bar> {
  var rng = random.new(seed +% 1), bars = tangled_bars(seed)
  for at in 0..bars.size {
    meter = meter_at(bars, at)
    length = if rng.below(3) > 0 { 4 * (1 + rng.below(3)) } else { 1 + rng.below(15) }
    if length < meter.sixteenths() and rng.below(3) > 0 {
      bars[at].short = if rng.below(2) == 0 { :pickup(length) } else { :cut(length) }
    }

    beat = rng.below(6)
    if bars[at].has_start_of(meter, beat) {
      bars[at].fermata = Fermata { beat, adds: 1 + rng.below(8) }
    }
  }

  bars
}

// The same bars, with numbers typed on some. These are low, so that two bars often have one number.
pub fn renumbered(bars: [Bar], seed: u64) -> List<Bar> {
  var rng = random.new(seed +% 2), typed = bars.list()
  for edit bar in typed {
    if rng.below(4) == 0 { bar.number = 1 + rng.below(30) }
  }

  typed
}

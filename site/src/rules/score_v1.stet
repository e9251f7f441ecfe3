// Pieces and files as they were first saved, when a rit. or an accel. was only a sign. It ran up to
// the next written tempo, and had that for its goal.
import json { Json }
import ./meter { Meter }
import ./score { Bar, EndingNumber, GlideSign, Jump, Mark, Score, Times, Title, max_bars }
import ./tempo { Tempo, moderate }

pub data BarV1 {
  mark: Mark = "",
  meter: Meter? = none,
  tempo: Tempo? = none,
  starts_glide: Bool = false,
  opens_repeat: Bool = false,
  closes_repeat: Times? = none,
  ending: List<EndingNumber> = [],
  has_segno: Bool = false,
  has_coda: Bool = false,
  has_fine: Bool = false,
  has_to_coda: Bool = false,
  jump: Jump? = none,
}

pub data ScoreV1 { title: Title, bars: List<BarV1> } where 1 <= bars.size <= max_bars
pub ScoreV1 is Json

pub fn ScoreV1.upgraded(self) -> Score {
  // Every old piece opens.
  claim never panics

  Score { title: @title, bars: List.filled_by(@bars.size, at => upgraded_bar(@bars, at)) }
}

fn upgraded_bar(bars: [BarV1], at: Size) -> Bar {
  require at < bars.size

  bar = bars[at]
  Bar {
    mark: bar.mark,
    meter: bar.meter,
    tempo: bar.tempo,
    glide: glide_sign(bars, at),
    opens_repeat: bar.opens_repeat,
    closes_repeat: bar.closes_repeat,
    ending: bar.ending,
    has_segno: bar.has_segno,
    has_coda: bar.has_coda,
    has_fine: bar.has_fine,
    has_to_coda: bar.has_to_coda,
    jump: bar.jump,
  }
}

// A second sign on the way to a tempo did nothing, and nor did one with no later tempo.
fn glide_sign(bars: [BarV1], at: Size) -> GlideSign? {
  require at < bars.size

  since = bars[..at + 1].find_last_where(bar => bar.tempo is not none) else 0
  start = since + try bars[since..at + 1].find_where(bar => bar.starts_glide)
  next = try bars[at + 1..].first_where(bar => bar.tempo is not none)?.tempo
  if start < at { return :continues }
  marking = bars[since].tempo else moderate
  :starts(next.bpm * next.unit.sixteenths / marking.unit.sixteenths)
}

// What's being practiced, and how.
import json { Json }
import storage
import ../rules/conductor { CountIn, Plan }
import ../rules/performance { Performance }
import ../rules/ramp { Ramp, steady }
import ../rules/score { Bar, Span }
import ./library

pub type Volume = Int where 0 <= it <= 100

pub data Settings {
  ramp: Ramp = Ramp {},
  count_in: CountIn = 1,
  counts_every_lap: Bool = true,
  volume: Volume = 80,
}

pub Settings is Json

// Played bars are chosen by their positions, which only mean something in the order that they were
// chosen from. So a loop outlasts a change of tempo, but not a new repeat. Later edits may give
// other music the same order, so a dropped loop comes back only with the `bars` that it last had.
// Their numbers are left out of that.
data Choice { span: Span, order: List<Size>, bars: List<Bar>, is_dropped: Bool = false }

live saved = storage.slot("practice", Settings {})
pub live settings = @saved.value

var choice: Choice? = none
live order = library.performance.map(it => it.played.map(bar => bar.written)) else []
live music = library.bars.map(bar => Bar { ..bar, number: none })

// The played bars that are looped.
pub live passage = if @choice is some(chosen)
    and chosen.order == @order
    and (not chosen.is_dropped or chosen.bars == @music) {
  some(chosen.span)
} else {
  none
}

// The written bars that the loop plays.
pub live looped_bars =
  @passage.map(span => Set.of(@order[span.first..span.last + 1])) else Set<Size>()

pub fn choose(span: Span?) {
  @choice = span.map(it => Choice { span: it, order: @order, bars: @music })
}

task follow_edits {
  restart on library.bars

  if @passage is some(span) {
    choose(span)
  } else if edit @choice is some(chosen) {
    chosen.is_dropped = true
  }
}

pub fn save(changed: Settings) { @saved.set(changed) }

// With no loop, the piece is played as written, from a bar to the end.
pub fn plan(performance: Performance, from: Size) -> Plan {
  Plan {
    span: @passage else Span { first: from, last: performance.played.size - 1 },
    loops: @passage is not none,
    ramp: if @passage is none { steady } else { @settings.ramp },
    count_in: @settings.count_in,
    counts_every_lap: @settings.counts_every_lap,
  }
}

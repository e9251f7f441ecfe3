// A piece as it's played: every bar in order, with its pass, its pulse and its time.
import ./names { BarName, name_at }
import ./passes { number_passes }
import ./pulse { Pulse, pulse_at }
import ./route { Arrival }
import ./score { Bar, Span }
import ./unfold { comes_round_in_time, has_lost_sign, is_circuit, is_playable, place_after, unfold }

pub data PlayedBar {
  written: Size,
  name: BarName,
  pass: Int,
  arrival: Arrival,
  pulse: Pulse,
  start: Int,
  length: Int,
}

// Only `perform` can make one of these, so whatever is given one can rely on its claims.
pub type Performance { pub readonly bars: List<Bar>, pub readonly played: List<PlayedBar> }
  // It follows the signs from the first bar to the end, and it does end.
  claim @played.size >= 1 and place_after(@bars, @played.size) is none
  claim every i, bar in @played {
    place_after(@bars, i) is some(place)
      and place.bar == bar.written
      and place.arrival == bar.arrival
  }
  // Each played bar is one written bar on one numbered pass, and no two are the same.
  claim every bar in @played { bar.written < @bars.size and bar.pass >= 1 }
  claim every later in 0..@played.size {
    every earlier in 0..later {
      @played[earlier].written != @played[later].written
        or @played[earlier].pass < @played[later].pass
    }
  }
  claim every at in 0..@played.size { has_its_pass(@bars, @played, at) }
  // However a bar is reached, it has the name and the pulse that are written for it. A pulse holds
  // the meter and the tempo, which a proof can rely on only if it knows that `pulse_at` returns.
  claim every bar in @played {
    pulse_at(@bars, bar.written) returns _ and bar.pulse == pulse_at(@bars, bar.written)
  }
  claim every bar in @played { bar.name == name_at(@bars, bar.written) }
  // Each bar lasts as long as its beats do, and starts just as the one before it ends.
  claim every bar in @played {
    bar.length == bar.pulse.time_before(bar.pulse.meter.beats.size)
  }
  claim @played[0].start == 0
  claim every i in 1..@played.size { @played[i].start == @played[i - 1].end() }

// A bar's pass is how many times it has been played. Under an ending, it's the pass of the bar that
// was played just before, or one more than its own last pass if that's higher.
spec fn has_its_pass(bars: [Bar], played: [PlayedBar], at: Size) -> Bool {
  bar = played.get(at) else return false
  written = bars.get(bar.written) else return false
  if written.ending.is_empty() {
    return bar.pass == 1 + played[..at].count(other => other.written == bar.written)
  }

  lead_in = if at == 0 { 1 } else { played[at - 1].pass }
  bar.pass == lead_in
    or bar.pass > lead_in and any earlier in 0..at {
      played[earlier].written == bar.written and bar.pass == played[earlier].pass + 1
    }
}

pub fn perform(bars: [Bar]) -> Performance {
  claim if succeeds { result.bars == bars }
  claim succeeds == is_playable(bars)
  claim if fails :endless(circuit) { is_circuit(bars, circuit) }
  claim if comes_round_in_time(bars) and not has_lost_sign(bars) { fails :endless(_) }

  places = unfold(bars)
  passes = number_passes(bars, places)
  var played = List<PlayedBar>()
  for at, place in places {
    invariant played.size == at
    invariant every i, bar in played {
      bar.written == places[i].bar and bar.arrival == places[i].arrival and bar.pass == passes[i]
    }

    pulse = pulse_at(bars, place.bar)
    start = played.last()?.end() else 0
    length = pulse.bar_length()
    played.push(PlayedBar {
      written: place.bar,
      name: name_at(bars, place.bar),
      pass: passes[at],
      arrival: place.arrival,
      pulse,
      start,
      length,
    })
  }

  Performance { bars, played }
}

pub fn PlayedBar.end(self) -> Int { @start + @length }

pub fn PlayedBar.title(self) -> Text { "{@name.title()}, pass {@pass}" }

pub fn Performance.length(self) -> Int { @played[@played.size - 1].end() }

pub fn Performance.whole(self) -> Span { Span { first: 0, last: @played.size - 1 } }

// Where a written bar is played on this pass.
pub fn Performance.find(self, written: Size, pass: Int) -> Size? {
  @played.find_where(bar => bar.written == written and bar.pass == pass)
}

// A total of played bars leaves out the pickups that have no number.
pub fn Performance.bars_in(self, span: Span) -> Int {
  @played[span.first..span.last + 1].count(bar => not bar.name.is_pickup)
}

// The passes that each written bar is played on.
pub fn Performance.passes_by_bar(self) -> List<List<Int>> {
  var passes = List.filled(@bars.size, List<Int>())
  for bar in @played { passes[bar.written].push(bar.pass) }

  passes
}

// Splits the played bars into stretches that read straight on, and stay on one pass.
pub fn Performance.stretches(self) -> List<Span> {
  var stretches = List<Span>(), first = 0
  for at, bar in @played {
    if @played.get(at + 1) is some(next)
        and next.written == bar.written + 1
        and next.pass == bar.pass {
      continue
    }

    stretches.push(Span { first, last: at })
    first = at + 1
  }

  stretches
}

pub fn Performance.length_of(self, span: Span) -> Int {
  @played[span.last].end() - @played[span.first].start
}

// Each unbroken run of played bars that stays within some written ones.
pub fn Performance.visits_to(self, written: Span) -> List<Span> {
  var visits = List<Span>(), first = 0
  for at, bar in @played {
    if not written.has(bar.written) {
      first = at + 1
    } else if at + 1 == @played.size or not written.has(@played[at + 1].written) {
      visits.push(Span { first, last: at })
    }
  }

  visits
}

// The first visit that plays both ends of the written bars, or else just the first.
pub fn Performance.best_visit_to(self, written: Span) -> Span? {
  visits = @visits_to(written)
  for visit in visits {
    order = @played[visit.first..visit.last + 1].map(bar => bar.written)
    if order.has(written.first) and order.has(written.last) { return visit }
  }

  visits.first()
}

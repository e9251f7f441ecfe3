import ./names { BarName }
import ./shorthand { bars_of }
import ./tangles { renumbered, tangled_bars, uneven_bars }
import ./tempo { second }

test "going back restores the meter and tempo that are written there" {
  performance = perform(bars_of("3/4 quarter=60, |:, 2/4 quarter=120 :|, -"))
  expect performance.played.map(bar => "{bar.title()} at {bar.start / second}") == [
    "Bar 1, pass 1 at 0",
    "Bar 2, pass 1 at 3",
    "Bar 3, pass 1 at 6",
    "Bar 2, pass 2 at 7",
    "Bar 3, pass 2 at 10",
    "Bar 4, pass 1 at 11",
  ]
  expect performance.length() == 12 * second
}

test "any signs at all are either refused, or played with time for every beat" (bars: List<Bar>) {
  performance = perform(bars) catch _ { return }
  for bar in performance.played {
    // These are sixteenths at 400 halves a minute, and at the highest goal that an old piece can
    // have.
    shortest = if bar.pulse.goal_bpm() <= 400 { 18_750 } else { 4_687 }
    for beat in bar.pulse.first_beat()..=bar.pulse.last_beat() {
      expect bar.pulse.beat_length(beat) >= shortest
    }
  }
}

test "written bars are looped where they're played together" {
  performance = perform(bars_of("|:, -, 1. :|, 2."))
  written = Span { first: 1, last: 3 }
  expect performance.visits_to(written) == [Span { first: 1, last: 2 }, Span { first: 4, last: 5 }]
  expect performance.best_visit_to(written) == Span { first: 4, last: 5 }
  expect perform(bars_of("-, 2.")).best_visit_to(Span { first: 1, last: 1 }) is none
}

fn route_of(bars: [Bar]) -> List<(Size, Int, Arrival)>? {
  performance = perform(bars) catch _ { return none }
  performance.played.map(bar => (bar.written, bar.pass, bar.arrival))
}

test "pickups, cut bars and fermatas never change the order of playing" (seed: u64) {
  expect route_of(uneven_bars(seed)) == route_of(tangled_bars(seed))
}

fn without_names(bars: [Bar]) -> List<PlayedBar> {
  perform(bars).played
    .map(bar => PlayedBar { ..bar, name: BarName { number: 0, is_pickup: false } })
}

test "typed numbers change nothing about a performance but its bars' names" (seed: u64) {
  bars = uneven_bars(seed)
  plain = without_names(bars) catch refusal {
    _ = perform(renumbered(bars, seed)) catch other {
      expect other == refusal
      return
    }

    panic("the piece is played only when it's numbered")
  }

  expect without_names(renumbered(bars, seed)) == plain
}

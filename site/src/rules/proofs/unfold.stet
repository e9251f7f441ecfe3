// The inductions behind unfold.stet's claims about a whole route.
part of unfold

// If the route is at the same place at two times, it stays in step with itself from then on.
proof fn stays_in_step(bars: [Bar], earlier: Int, later: Int, ahead: Int) {
  require 0 <= earlier < later and ahead >= 0
  require place_after(bars, earlier) == place_after(bars, later)
  claim place_after(bars, earlier + ahead) == place_after(bars, later + ahead)

  if ahead > 0 { stays_in_step(bars, earlier, later, ahead - 1) }
}

// So every later place is one that it has been at before, and none of them is the end.
proof fn goes_round(bars: [Bar], earlier: Int, later: Int, played: Int) {
  require 0 <= earlier < later
  require place_after(bars, earlier) == place_after(bars, later)
  require every i in 0..later { place_after(bars, i) is not none }
  claim place_after(bars, played) is not none
  decreases max(played, 0)

  if played >= later {
    stays_in_step(bars, earlier, later, played - later)
    goes_round(bars, earlier, later, played - later + earlier)
  }
}

proof fn stays_used_up(bars: [Bar], at: Size, earlier: Int, later: Int) {
  require 0 <= earlier <= later
  claim if place_after(bars, later) is some(now) {
    place_after(bars, earlier) is some(before)
      and (now.taken_jumps.has(at) or not before.taken_jumps.has(at))
  }

  if earlier < later { stays_used_up(bars, at, earlier, later - 1) }
}

proof fn runs_down(bars: [Bar], played: Int) {
  require bars.size <= max_bars and has_only_plain_jumps(bars) and played >= 0
  claim if place_after(bars, played) is some(place) {
    not place.seeks_coda
      and place.round >= 1
      and played + most_bars_left(bars, place) < plain_route_limit
  }

  if played > 0 {
    runs_down(bars, played - 1)
    if place_after(bars, played - 1) is some(place) and place_after(bars, played) is some(next) {
      gets_nearer_the_end(bars, place, next)
    }
  }
}

proof fn comes_round(bars: [Bar], circuit: [Size], from: Int) {
  require 0 <= from < max_followed_bars and circuit.size > 0
  require every i, bar in circuit { place_after(bars, from + i)?.bar == bar }
  require place_after(bars, from) is some(landing) and landing.arrival == :jump
  require place_after(bars, from) == place_after(bars, from + circuit.size)
  claim is_circuit(bars, circuit)

  (size, last) = (circuit.size, circuit[circuit.size - 1])
  prove every ahead: Size {
    place_after(bars, from + ahead) == place_after(bars, from + size + ahead)
  } by {
    stays_in_step(bars, from, from + size, ahead)
  }

  prove every lap: Size { takes_jump(bars, last, from + lap * size + size - 1) } by {
    jumps_again(bars, last, from, size, lap)
  }

  // It's taken twice, so it isn't a plain jump.
  jumps_again(bars, last, from, size, 1)
  if bars[last].jump?.goal == :once {
    takes_a_plain_jump_once_at_most(bars, last, from + size - 1, from + 2 * size - 1)
  }

  prove circles_from(bars, circuit, from) and jumps_on_every_lap(bars, circuit, from)
}

proof fn jumps_again(bars: [Bar], at: Size, from: Int, size: Int, lap: Int) {
  require from >= 0 and size > 0 and lap >= 0
  require place_after(bars, from) == place_after(bars, from + size)
  require takes_jump(bars, at, from + size - 1)
  claim takes_jump(bars, at, from + lap * size + size - 1)

  if lap > 0 {
    jumps_again(bars, at, from, size, lap - 1)
    stays_in_step(bars, from, from + size, lap * size - 1)
  }
}

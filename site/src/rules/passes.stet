// Numbers the passes, so that "bar 9, pass 2" names just one of the played bars.
import ./route { Place }
import ./score { Bar }

// This bar has the lowest pass that's new for it, and isn't behind the bar that was just played.
spec fn keeps_up(places: [Place], passes: [Int], at: Size) -> Bool {
  if at >= places.size or at >= passes.size { return false }
  lead_in = if at == 0 { 1 } else { passes[at - 1] }
  passes[at] == lead_in
    or passes[at] > lead_in and any earlier in 0..at {
      places[earlier].bar == places[at].bar and passes[at] == passes[earlier] + 1
    }
}

// A bar's pass is how many times it has been played. A bar under an ending keeps up with the music
// that leads into it, so that a second ending is on pass 2, as a musician would say.
pub fn number_passes(bars: [Bar], places: [Place]) -> List<Int> {
  require places.all(place => place.bar < bars.size)
  claim result.size == places.size and every pass in result { pass >= 1 }
  claim every i, place in places {
    bars[place.bar].is_ending()
      or result[i] == 1 + places[..i].count(other => other.bar == place.bar)
  }

  claim every later in 0..places.size {
    every earlier in 0..later {
      if places[earlier].bar == places[later].bar { result[earlier] < result[later] }
    }
  }

  claim every i, place in places {
    if bars[place.bar].is_ending() { keeps_up(places, result, i) }
  }

  var latest = List.filled(bars.size, 0), passes = List<Int>()
  for at, place in places {
    invariant latest.size == bars.size and passes.size == at
    invariant every bar, pass in latest {
      pass >= 0 and (bars[bar].is_ending() or pass == places[..at].count(other => other.bar == bar))
    }

    invariant every i, pass in passes { 1 <= pass <= latest[places[i].bar] }
    invariant every bar, pass in latest {
      pass == 0 or any i in 0..at { places[i].bar == bar and passes[i] == pass }
    }

    lead_in = if bars[place.bar].is_ending() { passes.last() else 1 } else { 1 }
    pass = max(latest[place.bar] + 1, lead_in)
    latest[place.bar] = pass
    passes.push(pass)
  }

  passes
}

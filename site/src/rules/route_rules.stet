// The rules that `next_place` keeps at every step, by subject: reading on, repeats, endings, jumps,
// Fine and coda. unfold.stet has those about a whole route.
part of route

// With no sign to say otherwise, the band reads straight on to the end.
pub proof fn reads_on(bars: [Bar], place: Place) {
  require place.bar < bars.size

  spec here = bars[place.bar]
  spec step = next_place(bars, place)

  // The band is sent back only by a sign in this bar.
  claim if step is some(next) and next.bar <= place.bar {
    next.arrival == :jump or next.arrival == :repeat and here.closes_repeat is not none
  }

  // No bar is left out, unless it's under an ending or a To Coda leaps over it.
  claim if step is some(next) and not (place.seeks_coda and here.has_to_coda) {
    every skipped in place.bar + 1..next.bar { has_own_ending(bars, skipped) }
  }

  // The piece stops only at a Fine, at a sign with nowhere to go, or when just endings are left.
  claim if step is none
      and not is_lost(bars, place.bar)
      and not (place.seeks_fine and here.has_fine) {
    every later in place.bar + 1..bars.size { has_own_ending(bars, later) }
  }
}

pub proof fn obeys_repeats(bars: [Bar], place: Place) {
  require place.bar < bars.size

  spec this = section_at(bars, place.bar)
  spec step = next_place(bars, place)

  // A closing sign with rounds to go sends the band back to the start of its section, unless a To
  // Coda comes first.
  claim if step is some(next) and not leaps_to_coda(bars, place) {
    (next.arrival == :repeat) == has_rounds_to_go(bars, place)
  }

  claim if step is some(next) and next.arrival == :repeat {
    next.bar >= this.first
      and every skipped in this.first..next.bar { has_own_ending(bars, skipped) }
  }

  // The band joins a repeat on its first round, or on its last if a jump has left it out.
  claim if step is some(next) and not has_own_ending(bars, next.bar) {
    joined = section_at(bars, next.bar)
    if next.arrival == :jump or joined.first != this.first {
      next.round == (if next.leaves_out_repeat(next.bar) { joined.last_round } else { 1 })
    }
  }

  // A repeat's count goes up by one at its closing sign, or else to its last round if the repeat is
  // left out. Until the band leaves it, only a jump back or a leap into an ending can change the
  // count otherwise.
  claim if step is some(next) and section_at(bars, next.bar).first == this.first {
    is_left_out = place.leaves_out_repeat(this.first) and place.leaves_out_repeat(place.bar)
    if next.arrival == :repeat and is_left_out {
      place.round < next.round and (next.round == this.last_round or next.round == this.rounds)
    } else {
      next.round == (if next.arrival == :repeat { place.round + 1 } else { place.round })
        or next.arrival == :jump
        or next.arrival == :coda and has_own_ending(bars, next.bar)
    }
  }
}

// No ending is played on a round that isn't its own.
pub proof fn obeys_endings(bars: [Bar], place: Place) {
  require place.bar < bars.size
  claim if next_place(bars, place) is some(next) { is_its_round(bars, next) }
}

pub proof fn obeys_jumps(bars: [Bar], place: Place) {
  require place.bar < bars.size

  spec here = bars[place.bar]
  spec step = next_place(bars, place)

  // A jump lands on its target, and a plain one isn't taken twice.
  claim if step is some(next) and next.arrival == :jump {
    here.jump is some(jump)
      and find_target(bars, place.bar, jump.target) == next.bar
      and (jump.goal != :once or not place.taken_jumps.has(place.bar))
  }

  // It counts as taken from when it's taken, and no sooner.
  claim if step is some(next) {
    every at: Size {
      next.taken_jumps.has(at)
        == (place.taken_jumps.has(at) or at == place.bar and next.arrival == :jump)
    }
  }

  // A jump that's due is taken, unless another sign in its bar comes first.
  spec gives_way = place.seeks_fine and here.has_fine
    or place.seeks_coda and here.has_to_coda
    or has_rounds_to_go(bars, place)
  claim if here.jump is some(jump)
      and is_its_last_round(bars, place)
      and not gives_way
      and not is_lost(bars, place.bar) {
    step?.arrival == :jump or jump.goal == :once and place.taken_jumps.has(place.bar)
  }

  // On its bar's last round, the band reads on past a jump only if it's a plain one that they've
  // taken.
  claim if step is some(next) and next.arrival is :onward | :ending and here.jump is some(jump) {
    not is_its_last_round(bars, place) or jump.goal == :once and place.taken_jumps.has(place.bar)
  }

  // A jump decides about the repeats up to its own bar. Past that, and at any other step, the
  // choice stays as it was.
  claim if step is some(next) {
    every at: Size {
      if next.arrival == :jump and at <= place.bar {
        here.jump?.takes_repeats == not next.leaves_out_repeat(at)
      } else {
        next.leaves_out_repeat(at) == place.leaves_out_repeat(at)
      }
    }
  }
}

// A Fine is sought only after a jump that names it, and then ends the piece when it's due.
pub proof fn obeys_fine(bars: [Bar], place: Place) {
  require place.bar < bars.size

  spec step = next_place(bars, place)
  claim if step is some(next) {
    next.seeks_fine == (place.seeks_fine or goal_taken(bars, place, next) == :fine)
  }

  claim if stops_at_fine(bars, place) { step is none }
}

// A To Coda is sought from a jump that names it until the leap, which is made when it's due.
pub proof fn obeys_coda(bars: [Bar], place: Place) {
  require place.bar < bars.size

  spec step = next_place(bars, place)
  spec leaps = leaps_to_coda(bars, place)
  claim if step is some(next) {
    next.seeks_coda == (place.seeks_coda and not leaps or goal_taken(bars, place, next) == :coda)
  }

  claim if leaps { step?.bar == find_coda(bars, place.bar) }
}

// The rest are the terms that those rules use.

spec fn is_its_round(bars: [Bar], place: Place) -> Bool {
  require place.bar < bars.size

  ending = own_ending(bars, place.bar)
  ending.is_empty() or ending.any(number => number == place.round)
}

// The repeat won't play this bar on a later round. An ending that has no number up to the round
// that the band leaves on can only be leapt into, and then all of its numbers count.
spec fn is_its_last_round(bars: [Bar], place: Place) -> Bool {
  require place.bar < bars.size

  (ending, last) = (own_ending(bars, place.bar), section_at(bars, place.bar).last_round)
  if ending.is_empty() { return place.round >= last }
  comes_up = ending.any(number => number <= last)
  every number in ending { number <= place.round or comes_up and number > last }
}

spec fn has_rounds_to_go(bars: [Bar], place: Place) -> Bool {
  require place.bar < bars.size

  bars[place.bar].closes_repeat is not none and place.round < section_at(bars, place.bar).rounds
}

spec fn stops_at_fine(bars: [Bar], place: Place) -> Bool {
  require place.bar < bars.size

  is_its_last_round(bars, place) and place.seeks_fine and bars[place.bar].has_fine
}

spec fn leaps_to_coda(bars: [Bar], place: Place) -> Bool {
  require place.bar < bars.size

  is_its_last_round(bars, place)
    and place.seeks_coda
    and bars[place.bar].has_to_coda
    and not stops_at_fine(bars, place)
}

// The goal of the jump that this step takes, if it takes one.
spec fn goal_taken(bars: [Bar], place: Place, next: Place) -> Goal? {
  require place.bar < bars.size

  if next.arrival == :jump { bars[place.bar].jump?.goal } else { none }
}

// A sign in this bar has nowhere to go.
spec fn is_lost(bars: [Bar], at: Size) -> Bool {
  require at < bars.size

  bars[at].has_to_coda and find_coda(bars, at) is none
    or bars[at].jump is some(jump) and find_target(bars, at, jump.target) is none
}

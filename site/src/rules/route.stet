// How a player gets from one bar to the next. This file is the definition of what the signs mean.
import ./score { Bar, Jump, find_coda, find_target, max_bars, max_times }
import ./sections { Section, own_ending, section_at, starts_section }

part proofs/route

// How a bar was reached. `ending` means that other endings were skipped on the way.
pub type Arrival = onward | repeat | ending | jump | coda

// What a jump has decided about the repeats up to its own bar.
pub data RepeatChoice { through: Size, takes_repeats: Bool }

// A bar that's being played, and all that the player has to remember to find the next one.
pub data Place {
  bar: Size = 0,
  arrival: Arrival = :onward,
  // Which time through its section this is.
  round: Int = 1,
  seeks_fine: Bool = false,
  seeks_coda: Bool = false,
  // The latest is first. One that has been wholly overruled is dropped, so a route that circles
  // repeats a place.
  choices: List<RepeatChoice> = [],
  // The bars whose jumps have been taken. Each is listed once, so a route that circles repeats a
  // place.
  taken_jumps: List<Size> = [],
}

// Whether a repeat that the band joins at this bar is played only for its last round.
pub fn Place.leaves_out_repeat(self, at: Size) -> Bool {
  @choices.first_where(choice => at <= choice.through)?.takes_repeats == false
}

pub spec fn has_only_plain_jumps(bars: [Bar]) -> Bool {
  every bar in bars { bar.jump?.goal is none | some(:once) }
}

spec fn has_own_ending(bars: [Bar], at: Size) -> Bool {
  at < bars.size and not own_ending(bars, at).is_empty()
}

// This is none if every bar is under an ending that never comes up.
pub fn first_place(bars: [Bar]) -> Place? {
  claim if result is some(first) {
    first.bar < bars.size and first.arrival != :jump and first.taken_jumps.is_empty()
  }

  claim if result is some(first) {
    not first.seeks_fine and not first.seeks_coda and first.round >= 1
  }

  // No repeat is left out before a jump has been taken.
  claim if result is some(first) {
    every at: Size { not first.leaves_out_repeat(at) }
  }

  // The band starts at the top, and leaves out only endings.
  claim every skipped in 0..(result?.bar else bars.size) { has_own_ending(bars, skipped) }
  claim if not bars.is_empty() and bars[0].ending.is_empty() { result?.round == 1 }
  claim never panics except ["deep recursion"]

  if bars.is_empty() { none } else { skip_endings(bars, Place {}) }
}

spec fn is_its_round(bars: [Bar], place: Place) -> Bool {
  require place.bar < bars.size

  ending = own_ending(bars, place.bar)
  ending.is_empty() or ending.any(number => number == place.round)
}

// The repeat won't play this bar on a later round. An ending that has no number up to the round
// that the band leaves on can only be leapt into, and then all of its numbers count.
spec fn is_its_last_round(bars: [Bar], place: Place) -> Bool {
  require place.bar < bars.size

  (ending, last) = (own_ending(bars, place.bar), section_at(bars, place.bar).last_round)
  if ending.is_empty() { return place.round >= last }
  comes_up = ending.any(number => number <= last)
  every number in ending { number <= place.round or comes_up and number > last }
}

// This is none when the piece is over.
pub fn next_place(bars: [Bar], place: Place) -> Place? {
  require place.bar < bars.size
  claim if result is some(next) { next.bar < bars.size }

  // A proof would take a call that doesn't return for the end of the piece.
  claim never panics except ["deep recursion"]
  claim terminates

  // The band is sent back only by a sign in this bar, and a jump lands on its target.
  claim if result is some(next) and next.bar <= place.bar {
    next.arrival == :jump or next.arrival == :repeat and bars[place.bar].closes_repeat is not none
  }

  claim if result is some(next) and next.arrival == :jump {
    bars[place.bar].jump is some(jump)
      and find_target(bars, place.bar, jump.target) == next.bar
      and (jump.goal != :once or not place.taken_jumps.has(place.bar))
  }

  // A repeat's count goes up by one at its closing sign, or else to its last round if the repeat is
  // left out. Until the band leaves it, only a jump back or a leap into an ending can change the
  // count otherwise.
  claim if result is some(next)
      and section_at(bars, next.bar).first == section_at(bars, place.bar).first {
    this = section_at(bars, place.bar)
    is_left_out = place.leaves_out_repeat(this.first) and place.leaves_out_repeat(place.bar)
    if next.arrival == :repeat and is_left_out {
      place.round < next.round and (next.round == this.last_round or next.round == this.rounds)
    } else {
      next.round == (if next.arrival == :repeat { place.round + 1 } else { place.round })
        or next.arrival == :jump
        or next.arrival == :coda and has_own_ending(bars, next.bar)
    }
  }

  // A jump counts as taken from when it's taken, and no sooner.
  claim if result is some(next) {
    every at: Size {
      next.taken_jumps.has(at)
        == (place.taken_jumps.has(at) or at == place.bar and next.arrival == :jump)
    }
  }

  // On its bar's last round, the band reads on past a jump only if it's a plain one that they've
  // taken.
  claim if result is some(next)
      and next.arrival is :onward | :ending
      and bars[place.bar].jump is some(jump) {
    not is_its_last_round(bars, place) or jump.goal == :once and place.taken_jumps.has(place.bar)
  }

  // No bar is left out, unless it's under an ending or a To Coda leaps over it.
  claim if result is some(next) and not (place.seeks_coda and bars[place.bar].has_to_coda) {
    every skipped in place.bar + 1..next.bar { has_own_ending(bars, skipped) }
  }

  // The piece stops only at a Fine, at a sign with nowhere to go, or when just endings are left.
  spec here = bars[place.bar]
  spec is_lost = here.has_to_coda and find_coda(bars, place.bar) is none
    or here.jump is some(jump) and find_target(bars, place.bar, jump.target) is none
  claim if result is none and not is_lost and not (place.seeks_fine and here.has_fine) {
    every later in place.bar + 1..bars.size { has_own_ending(bars, later) }
  }

  // A jump that's due is taken, unless another sign in its bar comes first.
  spec rounds = section_at(bars, place.bar).rounds
  spec gives_way = place.seeks_fine and here.has_fine
    or place.seeks_coda and here.has_to_coda
    or here.closes_repeat is not none and place.round < rounds
  claim if here.jump is some(jump)
      and is_its_last_round(bars, place)
      and not gives_way
      and not is_lost {
    result?.arrival == :jump or jump.goal == :once and place.taken_jumps.has(place.bar)
  }

  // A Fine or a To Coda is sought only after a jump that names it, and is then obeyed when it's
  // due.
  spec is_due = is_its_last_round(bars, place)
  spec stops = is_due and place.seeks_fine and here.has_fine
  spec leaps = is_due and place.seeks_coda and here.has_to_coda and not stops
  claim if stops { result is none }
  claim if leaps { result?.bar == find_coda(bars, place.bar) }
  claim if result is some(next) {
    goal = if next.arrival == :jump { here.jump?.goal } else { none }
    next.seeks_fine == (place.seeks_fine or goal == :fine)
      and next.seeks_coda == (place.seeks_coda and not leaps or goal == :coda)
  }

  // Otherwise, a closing sign with rounds to go sends the band back to the start of its section.
  claim if result is some(next) and not leaps {
    (next.arrival == :repeat) == (here.closes_repeat is not none and place.round < rounds)
  }

  claim if result is some(next) and next.arrival == :repeat {
    start = section_at(bars, place.bar).first
    next.bar >= start and every skipped in start..next.bar { has_own_ending(bars, skipped) }
  }

  // A jump decides about the repeats up to its own bar. Past that, and at any other step, the
  // choice stays as it was.
  claim if result is some(next) {
    every at: Size {
      if next.arrival == :jump and at <= place.bar {
        here.jump?.takes_repeats == not next.leaves_out_repeat(at)
      } else {
        next.leaves_out_repeat(at) == place.leaves_out_repeat(at)
      }
    }
  }

  // The band joins a repeat on its first round, or on its last if that choice leaves it out.
  claim if result is some(next) and not has_own_ending(bars, next.bar) {
    joined = section_at(bars, next.bar)
    if next.arrival == :jump or joined.first != section_at(bars, place.bar).first {
      next.round == (if next.leaves_out_repeat(next.bar) { joined.last_round } else { 1 })
    }
  }

  // No ending is played on a round that isn't its own.
  claim if result is some(next) { is_its_round(bars, next) }

  bar = bars[place.bar]
  section = section_at(bars, place.bar)

  // Words such as Fine and D.S. wait for the last time that the repeat plays their bar.
  is_last_time = place.round >= section.last_round_of(own_ending(bars, place.bar))
  if is_last_time and place.seeks_fine and bar.has_fine { return none }
  if is_last_time and place.seeks_coda and bar.has_to_coda {
    coda = try find_coda(bars, place.bar)
    leap = Place { ..place, bar: coda, arrival: :coda, seeks_coda: false }
    keeps_round =
      section_at(bars, coda).first == section.first and own_ending(bars, coda).is_empty()
    return if keeps_round { leap } else { land(bars, leap) }
  }

  if bar.closes_repeat is not none and place.round < section.rounds {
    round = next_round(section, place)
    return skip_endings(bars, Place { ..place, bar: section.first, arrival: :repeat, round })
  }

  if is_last_time and bar.jump is some(jump) {
    if jump.goal != :once or not place.taken_jumps.has(place.bar) {
      return jump_back(bars, place, jump)
    }
  }

  skip_endings(bars, try move_on(bars, Place { ..place, arrival: :onward }))
}

// A leap into an early ending can bring the band to the closing sign of a repeat that's left out.
// They then go back just once, for a round that leads on.
fn next_round(section: Section, place: Place) -> Int {
  is_left_out = place.leaves_out_repeat(section.first) and place.leaves_out_repeat(place.bar)
  if not is_left_out { return place.round + 1 }
  if place.round < section.last_round { section.last_round } else { section.rounds }
}

fn jump_back(bars: [Bar], place: Place, jump: Jump) -> Place? {
  var taken_jumps = place.taken_jumps
  if not taken_jumps.has(place.bar) { taken_jumps.push(place.bar) }
  choice = RepeatChoice { through: place.bar, takes_repeats: jump.takes_repeats }
  landing = Place {
    bar: try find_target(bars, place.bar, jump.target),
    arrival: :jump,
    seeks_fine: place.seeks_fine or jump.goal == :fine,
    seeks_coda: place.seeks_coda or jump.goal == :coda,
    choices: [choice] + place.choices.filter(earlier => earlier.through > place.bar),
    taken_jumps,
  }

  land(bars, landing)
}

// A bar that's jumped to is always played, so landing in an ending picks that ending's round.
fn land(bars: [Bar], take place: Place) -> Place {
  ending = own_ending(bars, place.bar)
  round = if place.leaves_out_repeat(place.bar) {
    section_at(bars, place.bar).last_round_of(ending)
  } else {
    ending.min() else 1
  }

  Place { ..place, round }
}

fn opening_round(bars: [Bar], place: Place) -> Int {
  if place.leaves_out_repeat(place.bar) { section_at(bars, place.bar).last_round } else { 1 }
}

// Goes to the bar that's written next.
fn move_on(bars: [Bar], take place: Place) -> Place? {
  if place.bar + 1 >= bars.size { return none }
  next = Place { ..place, bar: place.bar + 1 }
  is_new_section = starts_section(bars, next.bar)
  if is_new_section { Place { ..next, round: opening_round(bars, next) } } else { next }
}

// Passes over the endings that belong to other rounds.
fn skip_endings(bars: [Bar], take place: Place) -> Place? {
  require place.bar < bars.size
  claim if result is some(next) { next.bar < bars.size }
  claim if result is some(next) {
    next == Place { ..place, bar: next.bar, round: next.round, arrival: next.arrival }
      and (next.arrival == place.arrival or place.arrival == :onward and next.arrival == :ending)
      and next.bar >= place.bar
      and every skipped in place.bar..next.bar { has_own_ending(bars, skipped) }
  }

  claim if result is some(next) {
    (from, to) = (section_at(bars, place.bar).first, section_at(bars, next.bar).first)
    from < to and next.round >= 1 or from == to and next.round == place.round
  }

  claim if result is some(next) and next.bar > place.bar and not has_own_ending(bars, next.bar) {
    next.round == opening_round(bars, next)
  }

  claim if result is some(next) { is_its_round(bars, next) }
  claim if result is none {
    every skipped in place.bar..bars.size { has_own_ending(bars, skipped) }
  }

  decreases bars.size - place.bar

  ending = own_ending(bars, place.bar)
  if ending.is_empty() or ending.any(number => number == place.round) { return place }
  arrival = if place.arrival == :onward { Arrival.ending } else { place.arrival }
  skip_endings(bars, try move_on(bars, Place { ..place, arrival }))
}

// How a player gets from one bar to the next. This file is the definition of what the signs mean,
// and route_rules.stet has what's proved of each step, by subject.
import ./score { Bar, Goal, Jump, find_coda, find_target, max_bars, max_times }
import ./sections { Section, own_ending, section_at, starts_section }

part route_rules, proofs/route

// How a bar was reached. `ending` means that other endings were skipped on the way.
pub type Arrival = onward | repeat | ending | jump | coda

// What a jump has decided about the repeats up to its own bar.
pub data RepeatChoice { through: Size, takes_repeats: Bool }

// A bar that's being played, and all that the player has to remember to find the next one.
pub data Place {
  bar: Size = 0,
  arrival: Arrival = :onward,
  // Which time through its section this is.
  round: Int = 1,
  seeks_fine: Bool = false,
  seeks_coda: Bool = false,
  // The latest is first. One that has been wholly overruled is dropped, so a route that circles
  // repeats a place.
  choices: List<RepeatChoice> = [],
  // The bars whose jumps have been taken. Each is listed once, so a route that circles repeats a
  // place.
  taken_jumps: List<Size> = [],
}

// Whether a repeat that the band joins at this bar is played only for its last round.
pub fn Place.leaves_out_repeat(self, at: Size) -> Bool {
  @choices.first_where(choice => at <= choice.through)?.takes_repeats == false
}

pub spec fn has_only_plain_jumps(bars: [Bar]) -> Bool {
  every bar in bars { bar.jump?.goal is none | some(:once) }
}

spec fn has_own_ending(bars: [Bar], at: Size) -> Bool {
  at < bars.size and not own_ending(bars, at).is_empty()
}

// This is none if every bar is under an ending that never comes up.
pub fn first_place(bars: [Bar]) -> Place? {
  claim if result is some(first) {
    first.bar < bars.size and first.arrival != :jump and first.taken_jumps.is_empty()
  }

  claim if result is some(first) {
    not first.seeks_fine and not first.seeks_coda and first.round >= 1
  }

  // No repeat is left out before a jump has been taken.
  claim if result is some(first) {
    every at: Size { not first.leaves_out_repeat(at) }
  }

  // The band starts at the top, and leaves out only endings.
  claim every skipped in 0..(result?.bar else bars.size) { has_own_ending(bars, skipped) }
  claim if not bars.is_empty() and bars[0].ending.is_empty() { result?.round == 1 }
  claim never panics except ["deep recursion"]

  if bars.is_empty() { none } else { skip_endings(bars, Place {}) }
}

// This is none when the piece is over. If several signs are due in one bar, a Fine comes first,
// then a To Coda, a closing sign and a jump.
pub fn next_place(bars: [Bar], place: Place) -> Place? {
  require place.bar < bars.size
  claim if result is some(next) { next.bar < bars.size }

  // A proof would take a call that doesn't return for the end of the piece.
  claim never panics except ["deep recursion"]
  claim terminates

  bar = bars[place.bar]
  section = section_at(bars, place.bar)

  // Words such as Fine and D.S. wait for the last time that the repeat plays their bar.
  is_last_time = place.round >= section.last_round_of(own_ending(bars, place.bar))
  if is_last_time and place.seeks_fine and bar.has_fine { return none }
  if is_last_time and place.seeks_coda and bar.has_to_coda {
    return leap_to_coda(bars, place, section)
  }

  if bar.closes_repeat is not none and place.round < section.rounds {
    round = next_round(section, place)
    return skip_endings(bars, Place { ..place, bar: section.first, arrival: :repeat, round })
  }

  if is_last_time and bar.jump is some(jump) {
    if jump.goal != :once or not place.taken_jumps.has(place.bar) {
      return jump_back(bars, place, jump)
    }
  }

  skip_endings(bars, try move_on(bars, Place { ..place, arrival: :onward }))
}

// A leap into an early ending can bring the band to the closing sign of a repeat that's left out.
// They then go back just once, for a round that leads on.
fn next_round(section: Section, place: Place) -> Int {
  is_left_out = place.leaves_out_repeat(section.first) and place.leaves_out_repeat(place.bar)
  if not is_left_out { return place.round + 1 }
  if place.round < section.last_round { section.last_round } else { section.rounds }
}

fn jump_back(bars: [Bar], place: Place, jump: Jump) -> Place? {
  var taken_jumps = place.taken_jumps
  if not taken_jumps.has(place.bar) { taken_jumps.push(place.bar) }
  choice = RepeatChoice { through: place.bar, takes_repeats: jump.takes_repeats }
  landing = Place {
    bar: try find_target(bars, place.bar, jump.target),
    arrival: :jump,
    seeks_fine: place.seeks_fine or jump.goal == :fine,
    seeks_coda: place.seeks_coda or jump.goal == :coda,
    choices: [choice] + place.choices.filter(earlier => earlier.through > place.bar),
    taken_jumps,
  }

  land(bars, landing)
}

// A leap within a repeat keeps its count, unless it lands in an ending.
fn leap_to_coda(bars: [Bar], place: Place, section: Section) -> Place? {
  coda = try find_coda(bars, place.bar)
  leap = Place { ..place, bar: coda, arrival: :coda, seeks_coda: false }
  keeps_round = section_at(bars, coda).first == section.first and own_ending(bars, coda).is_empty()
  if keeps_round { leap } else { land(bars, leap) }
}

// A bar that's jumped to is always played, so landing in an ending picks that ending's round.
fn land(bars: [Bar], take place: Place) -> Place {
  ending = own_ending(bars, place.bar)
  round = if place.leaves_out_repeat(place.bar) {
    section_at(bars, place.bar).last_round_of(ending)
  } else {
    ending.min() else 1
  }

  Place { ..place, round }
}

fn opening_round(bars: [Bar], place: Place) -> Int {
  if place.leaves_out_repeat(place.bar) { section_at(bars, place.bar).last_round } else { 1 }
}

// Goes to the bar that's written next.
fn move_on(bars: [Bar], take place: Place) -> Place? {
  if place.bar + 1 >= bars.size { return none }
  next = Place { ..place, bar: place.bar + 1 }
  is_new_section = starts_section(bars, next.bar)
  if is_new_section { Place { ..next, round: opening_round(bars, next) } } else { next }
}

// Passes over the endings that belong to other rounds.
fn skip_endings(bars: [Bar], take place: Place) -> Place? {
  require place.bar < bars.size
  claim if result is some(next) { next.bar < bars.size }
  claim if result is some(next) {
    next == Place { ..place, bar: next.bar, round: next.round, arrival: next.arrival }
      and (next.arrival == place.arrival or place.arrival == :onward and next.arrival == :ending)
      and next.bar >= place.bar
      and every skipped in place.bar..next.bar { has_own_ending(bars, skipped) }
  }

  claim if result is some(next) {
    (from, to) = (section_at(bars, place.bar).first, section_at(bars, next.bar).first)
    from < to and next.round >= 1 or from == to and next.round == place.round
  }

  claim if result is some(next) and next.bar > place.bar and not has_own_ending(bars, next.bar) {
    next.round == opening_round(bars, next)
  }

  claim if result is some(next) { is_its_round(bars, next) }
  claim if result is none {
    every skipped in place.bar..bars.size { has_own_ending(bars, skipped) }
  }

  decreases bars.size - place.bar

  ending = own_ending(bars, place.bar)
  if ending.is_empty() or ending.any(number => number == place.round) { return place }
  arrival = if place.arrival == :onward { Arrival.ending } else { place.arrival }
  skip_endings(bars, try move_on(bars, Place { ..place, arrival }))
}

// Repeat signs and endings divide a piece into sections, each of which is played for some number of
// rounds. A closing sign goes back to the start of its section, so repeats don't nest.
import ./score { Bar, EndingNumber, Span, max_ending, max_times }

// The band leaves on `last_round`. That's before all the rounds are up if it has the highest ending
// that leads on, as with "1. 3." and "2.".
pub data Section { first: Size, last: Size, rounds: Int, last_round: Int }

// The run of bars that have the same ending as this one.
fn bracket_at(bars: [Bar], at: Size) -> Span {
  require at < bars.size
  claim result.has(at) and result.last < bars.size

  var first = at, last = at
  while first > 0 and bars[first - 1].ending == bars[at].ending { first -= 1 }
  while last + 1 < bars.size and bars[last + 1].ending == bars[at].ending { last += 1 }

  Span { first, last }
}

// A last ending follows a closing sign or an earlier ending, and has no later one after it.
fn is_last_ending(bars: [Bar], bracket: Span) -> Bool {
  number = bars[bracket.first].ending.min() else return false
  before = bars[..bracket.first].last() else return false
  number > 1
    and (before.is_ending() or before.closes_repeat is not none)
    and (bars.get(bracket.last + 1)?.ending.min() else number) <= number
}

// If the latest opening sign is under a last ending, that bracket belongs to the repeat before it.
// Endings then count only from the bar after the bracket.
fn endings_count_from(bars: [Bar], at: Size) -> Size {
  require at < bars.size

  opening = bars[..at + 1].find_last_where(bar => bar.opens_repeat) else return 0
  if not bars[opening].is_ending() { return 0 }
  bracket = bracket_at(bars, opening)
  if is_last_ending(bars, bracket) { bracket.last + 1 } else { 0 }
}

// The rounds of its own section that this bar is kept for. It's empty if it's played on them all.
pub fn own_ending(bars: [Bar], at: Size) -> [EndingNumber] {
  require at < bars.size

  // A bracket gives way only to a repeat that opens under an ending.
  claim result == bars[at].ending
    or result.is_empty()
      and any opening in 0..=at { bars[opening].opens_repeat and bars[opening].is_ending() }

  if bars[at].is_ending() and at < endings_count_from(bars, at) { [] } else { bars[at].ending[..] }
}

// Whether a section starts at this bar, given the bar that endings count from there.
fn is_boundary(bars: [Bar], at: Size, endings_from: Size) -> Bool {
  require 0 < at < bars.size

  is_ending = at >= endings_from and bars[at].is_ending()
  follows_ending = at > endings_from and bars[at - 1].is_ending()
  bars[at].opens_repeat
    or not is_ending and (follows_ending or bars[at - 1].closes_repeat is not none)
}

pub fn section_at(bars: [Bar], at: Size) -> Section {
  require at < bars.size
  claim result.first <= at <= result.last < bars.size
  claim result.first == 0 or is_boundary(bars, result.first, endings_count_from(bars, result.first))
  claim every i in result.first + 1..=at { not is_boundary(bars, i, endings_count_from(bars, i)) }
  claim 1 <= result.last_round <= result.rounds <= max_times

  outline = outline_at(bars, at)
  rounds = outline.rounds(bars)
  last_round = outline.last_way_on(bars, rounds) else rounds
  Section { first: outline.first, last: outline.last, rounds, last_round }
}

// Where a section starts and ends, and which endings are its own.
data Outline {
  first: Size,
  last: Size,
  // Any bracket before this bar belongs to the repeat before.
  endings_from: Size,
  // This is a last ending of its own that comes after `last`, since the next repeat opens on that
  // ending's first bar.
  ending_beyond: List<EndingNumber> = [],
}

fn outline_at(bars: [Bar], at: Size) -> Outline {
  require at < bars.size

  endings_from = endings_count_from(bars, at)
  var first = at, last = at
  while first > 0 and not is_boundary(bars, first, endings_from) { first -= 1 }
  while last + 1 < bars.size and not is_boundary(bars, last + 1, endings_from) { last += 1 }

  if bars.get(last + 1) is some(next)
      and next.ending != bars[last].ending
      and own_ending(bars, last + 1).is_empty() {
    return Outline { first, last, endings_from, ending_beyond: next.ending }
  }

  Outline { first, last, endings_from }
}

// A section has as many rounds as any of its signs calls for.
fn Outline.rounds(self, bars: [Bar]) -> Int {
  require @last < bars.size

  var rounds = @ending_beyond.max() else 1
  for at in @first..=@last {
    rounds = max(rounds, rounds_called_for(bars[at], at >= @endings_from))
  }

  rounds
}

// An ending that closes with a repeat sign calls for one more round after its own.
fn rounds_called_for(bar: Bar, counts_ending: Bool) -> Int {
  if counts_ending and bar.ending.max() is some(highest) {
    if bar.closes_repeat is none { highest } else { highest + 1 }
  } else {
    bar.closes_repeat else 1
  }
}

// The highest of the rounds that leads on through an ending, if the section finishes with endings.
fn Outline.last_way_on(self, bars: [Bar], rounds: Int) -> Int? {
  require @last < bars.size

  if not bars[@last].is_ending() { return none }
  for round in reverse 1..=min(rounds, max_ending) {
    if @leads_on(bars, round) { return round }
  }

  none
}

// Whether this round has an ending and meets no closing sign.
fn Outline.leads_on(self, bars: [Bar], round: Int) -> Bool {
  require @last < bars.size

  var has_ending = @ending_beyond.any(number => number == round)
  for at in @first..=@last {
    if at >= @endings_from and bars[at].is_ending() {
      if not bars[at].ending.any(number => number == round) { continue }
      has_ending = true
    }

    if bars[at].closes_repeat is not none { return false }
  }

  has_ending
}

// The last round on which a bar of this section is played. An ending's numbers above the section's
// last round count only if it has no others.
pub fn Section.last_round_of(self, ending: [EndingNumber]) -> Int {
  claim if ending.is_empty() { result == @last_round } else { ending.any(it => it == result) }

  ending.filter(number => number <= @last_round).max() else (ending.max() else @last_round)
}

// This spares a walk through the whole section.
pub fn starts_section(bars: [Bar], at: Size) -> Bool {
  require 0 < at < bars.size
  claim result == (section_at(bars, at).first == at)

  // A section's endings come last in it.
  claim if not own_ending(bars, at - 1).is_empty() and own_ending(bars, at).is_empty() { result }

  is_boundary(bars, at, endings_count_from(bars, at))
}

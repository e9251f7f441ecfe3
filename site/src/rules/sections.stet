// Repeat signs and endings divide a piece into sections, each of which is played for some number of
// rounds. A closing sign goes back to the start of its section, so repeats don't nest.
import ./score { Bar, max_times }

pub data Section { first: Size, last: Size, rounds: Int }

fn is_boundary(before: Bar, after: Bar) -> Bool {
  after.opens_repeat
    or not after.is_ending() and (before.is_ending() or before.closes_repeat is not none)
}

// An ending that closes with a repeat sign calls for one more round after its own.
fn rounds_called_for(bar: Bar) -> Int {
  last_round = bar.ending.max() else return bar.closes_repeat else 1
  if bar.closes_repeat is none { last_round } else { last_round + 1 }
}

pub fn section_at(bars: [Bar], at: Size) -> Section {
  require at < bars.size
  claim result.first <= at <= result.last < bars.size
  claim result.first == 0 or is_boundary(bars[result.first - 1], bars[result.first])
  claim every i in result.first + 1..=at { not is_boundary(bars[i - 1], bars[i]) }
  claim 1 <= result.rounds <= max_times

  var first = at, last = at
  while first > 0 and not is_boundary(bars[first - 1], bars[first]) { first -= 1 }
  while last + 1 < bars.size and not is_boundary(bars[last], bars[last + 1]) { last += 1 }

  var rounds = 1
  for bar in bars[first..last + 1] { rounds = max(rounds, rounds_called_for(bar)) }

  Section { first, last, rounds }
}

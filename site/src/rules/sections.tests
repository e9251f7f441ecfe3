import ./tangles { tangled_bars }

// Plays each round in turn, and keeps the last that gets out through an ending.
fn modeled_way_on(bars: [Bar]) -> Int? {
  var found: Int? = none
  for round in 1..=max_ending {
    played = bars.filter(bar => not bar.is_ending() or bar.ending.has(round))
    if played.any(bar => bar.is_ending()) and played.all(bar => bar.closes_repeat is none) {
      found = round
    }
  }

  found
}

// A plain model, in which every bracket belongs to the section that it's in.
fn modeled_sections(bars: [Bar]) -> List<Section> {
  var sections = List<Section>(), first = 0, rounds = 1
  for at, bar in bars {
    closes = bar.closes_repeat is not none
    for number in bar.ending {
      rounds = max(rounds, if closes { number + 1 } else { number })
    }

    if not bar.is_ending() { rounds = max(rounds, bar.closes_repeat else 1) }
    if bars.get(at + 1) is some(next)
        and not next.opens_repeat
        and (next.is_ending() or not (closes or bar.is_ending())) {
      continue
    }

    last_round = modeled_way_on(bars[first..at + 1]) else rounds
    sections.push(Section { first, last: at, rounds, last_round })
    first = at + 1
    rounds = 1
  }

  sections
}

test "if no repeat opens under an ending, every bracket is its own section's" (seed: u64) {
  bars = tangled_bars(seed)
  for section in modeled_sections(bars) {
    for at in section.first..=section.last {
      expect section_at(bars, at) == section and own_ending(bars, at) == bars[at].ending
    }
  }
}

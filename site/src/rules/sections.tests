import ./tangles { tangled_bars }

// A plain model, in which every bracket belongs to the section that it's in.
fn modeled_sections(bars: [Bar]) -> List<Section> {
  var sections = List<Section>(), first = 0, rounds = 1
  for at, bar in bars {
    closes = bar.closes_repeat is not none
    for number in bar.ending {
      rounds = max(rounds, if closes { number + 1 } else { number })
    }

    if not bar.is_ending() { rounds = max(rounds, bar.closes_repeat else 1) }
    if bars.get(at + 1) is some(next)
        and not next.opens_repeat
        and (next.is_ending() or not (closes or bar.is_ending())) {
      continue
    }

    sections.push(Section { first, last: at, rounds })
    first = at + 1
    rounds = 1
  }

  sections
}

test "if no repeat opens under an ending, every bracket is its own section's" (seed: u64) {
  bars = tangled_bars(seed)
  for section in modeled_sections(bars) {
    for at in section.first..=section.last {
      expect section_at(bars, at) == section and own_ending(bars, at) == bars[at].ending
    }
  }
}

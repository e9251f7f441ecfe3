// The lemmas behind the claims about meters, tempos and glides.
part of pulse

// A bar takes whatever it doesn't say itself from the bar before it.
pub proof fn carries_on(bars: [Bar], at: Size) {
  require at < bars.size
  claim meter_at(bars, at)
    == (bars[at].meter else if at == 0 { common_time } else { meter_at(bars, at - 1) })
  claim tempo_at(bars, at)
    == (bars[at].tempo else if at == 0 { moderate } else { tempo_at(bars, at - 1) })
}

proof fn notes_add_up(bars: [Bar], earlier: Size, later: Size) {
  require earlier <= later <= bars.size
  claim sixteenths_before(bars, earlier) <= sixteenths_before(bars, later)

  if earlier < later { notes_add_up(bars, earlier, later - 1) }
}

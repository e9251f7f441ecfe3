// The lemmas behind the claims about meters, tempos and glides.
part of pulse

// A bar takes whatever it doesn't say itself from the bar before it.
pub proof fn carries_on(bars: [Bar], at: Size) {
  require at < bars.size
  claim meter_at(bars, at)
    == (bars[at].meter else if at == 0 { common_time } else { meter_at(bars, at - 1) })
  claim tempo_at(bars, at)
    == (bars[at].tempo else if at == 0 { moderate } else { tempo_at(bars, at - 1) })
}

proof fn notes_add_up(bars: [Bar], earlier: Size, later: Size) {
  require earlier <= later <= bars.size
  claim sixteenths_before(bars, earlier) <= sixteenths_before(bars, later)

  if earlier < later { notes_add_up(bars, earlier, later - 1) }
}

proof fn beats_add_up(meter: Meter, earlier: Size, later: Size) {
  require earlier <= later <= meter.beats.size
  claim meter.sixteenths_before(earlier) <= meter.sixteenths_before(later)

  if earlier < later { beats_add_up(meter, earlier, later - 1) }
}

pub proof fn keeps_its_tempo(bars: [Bar], at: Size, later: Size) {
  require at <= later < bars.size and every i in at + 1..=later { bars[i].tempo is none }
  claim tempo_at(bars, later) == tempo_at(bars, at)

  if at < later { keeps_its_tempo(bars, at, later - 1) }
}

proof fn gets_nearer(pulse: Pulse, beat: Size, later: Pulse, later_beat: Size) {
  require beat < pulse.meter.beats.size and later_beat < later.meter.beats.size
  require pulse.tempo == later.tempo
  require pulse.glide is some(one)
    and later.glide is some(other)
    and one.goal == other.goal
    and one.length == other.length
    and one.done + pulse.held_before(beat) <= other.done + later.held_before(later_beat)
  claim (pulse.goal_bpm() - later.bpm(later_beat)).abs()
    <= (pulse.goal_bpm() - pulse.bpm(beat)).abs()
}

proof fn notes_move_along(bars: [Bar], was: [Bar], shift: Int, first: Size, end: Size) {
  require first <= end <= was.size and 0 <= first + shift and end + shift <= bars.size
  require every i in first..end {
    has_same_marking(bars, i + shift, was, i) and has_same_shape(bars[i + shift], was[i])
  }

  claim sixteenths_before(bars, end + shift) - sixteenths_before(bars, first + shift)
    == sixteenths_before(was, end) - sixteenths_before(was, first)

  if first < end { notes_move_along(bars, was, shift, first, end - 1) }
}

// A bar keeps its pulse if it keeps its marking and shape, and any glide that it's under has moved
// whole.
pub proof fn moves_along(bars: [Bar], was: [Bar], shift: Int, from: Size) {
  require bars.size <= max_bars and was.size <= max_bars
  require has_same_marking(bars, from + shift, was, from)
  require has_same_shape(bars[from + shift], was[from])
  require if glide_span(was, from) is some(span) {
    (every i in span.first..=span.last {
      has_same_marking(bars, i + shift, was, i)
        and has_same_shape(bars[i + shift], was[i])
        and bars[i + shift].glide == was[i].glide
    }) and not continues_glide(bars, span.last + shift + 1)
  } else {
    bars[from + shift].glide is none
  }

  claim pulse_at(bars, from + shift) == pulse_at(was, from)

  if glide_span(was, from) is some(span) {
    prove glides_over(bars, span.first + shift, span.last + shift)
    notes_move_along(bars, was, shift, span.first, from)
    notes_move_along(bars, was, shift, span.first, span.last + 1)
  }
}

// Each beat of a steady bar loses less than a microsecond.
proof fn rounds_down(pulse: Pulse, beat: Size) {
  require pulse.glide is none and beat <= pulse.meter.beats.size

  spec in_a_minute = pulse.tempo.bpm * pulse.tempo.unit.sixteenths
  spec added = if pulse.fermata is some(it) and it.beat < beat { Int(it.adds) } else { 0 }
  claim 0
    <= 60_000_000 * pulse.spent_before(beat) - pulse.time_before(beat) * in_a_minute
    <= (beat + added) * in_a_minute

  if beat > 0 {
    rounds_down(pulse, beat - 1)
    (own, whole, adds) =
      (pulse.held_in(beat - 1), pulse.meter.sixteenths_in(beat - 1), pulse.added_after(beat - 1))
    own_time = duration(own, pulse.tempo.bpm, pulse.tempo.unit)
    whole_time = duration(whole, pulse.tempo.bpm, pulse.tempo.unit)
    prove pulse.spent_before(beat) == pulse.spent_before(beat - 1) + own + adds * whole
    prove pulse.time_before(beat) == pulse.time_before(beat - 1) + own_time + adds * whole_time
    prove 0 <= 60_000_000 * own - own_time * in_a_minute <= in_a_minute

    // Each added beat is rounded down by itself.
    prove 0 <= 60_000_000 * whole - whole_time * in_a_minute <= in_a_minute
    prove 0 <= adds * (60_000_000 * whole - whole_time * in_a_minute) <= adds * in_a_minute
  }
}

// The beats that a short bar lacks take no time.
pub proof fn starts_at_its_first_note(pulse: Pulse, beat: Size) {
  require beat <= pulse.meter.beats.size
    and pulse.meter.sixteenths_before(beat) <= pulse.extent.start
  claim pulse.time_before(beat) == 0

  if beat > 0 { starts_at_its_first_note(pulse, beat - 1) }
}

pub proof fn ends_at_its_last_note(pulse: Pulse, beat: Size, later: Size) {
  require beat <= later <= pulse.meter.beats.size
    and pulse.meter.sixteenths_before(beat) >= pulse.extent.end
  claim pulse.time_before(later) == pulse.time_before(beat)

  if beat < later {
    beats_add_up(pulse.meter, beat, later - 1)
    ends_at_its_last_note(pulse, beat, later - 1)
  }
}

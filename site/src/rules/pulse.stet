// The meter and tempo of a written bar. They're read from the page, and not from the route, so a
// jump back to a slow passage is slow again.
import ./meter { Meter, common_time }
import ./score { Bar }
import ./tempo { Tempo, duration, moderate }

// A rit. or an accel. that's `length` sixteenth notes long, of which `done` are before this bar.
pub data Glide { goal: Tempo, done: Int, length: Int }

// In a glide, `tempo` is the one that it set out from.
pub data Pulse { meter: Meter, tempo: Tempo, glide: Glide? = none }

pub fn meter_at(bars: [Bar], at: Size) -> Meter {
  require at < bars.size
  claim every from in 0..=at {
    if bars[from].meter is some(written) and every i in from + 1..=at { bars[i].meter is none } {
      result == written
    }
  }

  change = bars[..at + 1].find_last_where(bar => bar.meter is not none) else 0
  bars[change].meter else common_time
}

pub fn tempo_at(bars: [Bar], at: Size) -> Tempo {
  require at < bars.size
  claim every from in 0..=at {
    if bars[from].tempo is some(written) and every i in from + 1..=at { bars[i].tempo is none } {
      result == written
    }
  }

  bars[last_tempo_change(bars, at)].tempo else moderate
}

fn last_tempo_change(bars: [Bar], at: Size) -> Size {
  bars[..at + 1].find_last_where(bar => bar.tempo is not none) else 0
}

// A glide that has no later tempo to head for does nothing.
fn glide_at(bars: [Bar], at: Size) -> Glide? {
  since = last_tempo_change(bars, at)
  start = since + try bars[since..at + 1].find_where(bar => bar.starts_glide)
  end = at + 1 + try bars[at + 1..].find_where(bar => bar.tempo is not none)
  Glide {
    goal: try bars[end].tempo,
    done: sixteenths_between(bars, start, at),
    length: sixteenths_between(bars, start, end),
  }
}

fn sixteenths_between(bars: [Bar], start: Size, end: Size) -> Int {
  var bar_length = meter_at(bars, start).sixteenths(), total = 0
  for bar in bars[start..end] {
    bar_length = bar.meter?.sixteenths() else bar_length
    total += bar_length
  }

  total
}

pub fn pulse_at(bars: [Bar], at: Size) -> Pulse {
  Pulse { meter: meter_at(bars, at), tempo: tempo_at(bars, at), glide: glide_at(bars, at) }
}

// The tempo that a glide is heading for, in the notes that this bar's marking counts.
pub fn Pulse.goal_bpm(self) -> Int {
  glide = @glide else return @tempo.bpm
  glide.goal.bpm * glide.goal.unit.sixteenths / @tempo.unit.sixteenths
}

// The tempo of one beat. A glide changes it evenly, by whole numbers.
pub fn Pulse.bpm(self, beat: Int) -> Int {
  claim if @glide is none { result == @tempo.bpm }

  glide = @glide else return @tempo.bpm
  done = glide.done + @meter.sixteenths_before(beat)
  @tempo.bpm + (@goal_bpm() - @tempo.bpm) * done / glide.length
}

pub fn Pulse.beat_length(self, beat: Int) -> Int {
  duration(@meter.sixteenths_in(beat), @bpm(beat), @tempo.unit)
}

pub fn Pulse.bar_length(self) -> Int {
  var length = 0
  for beat in 0..@meter.beats.size { length += @beat_length(beat) }

  length
}

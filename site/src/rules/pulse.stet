// The meter and tempo of a written bar. They're read from the page, and not from the route, so a
// jump back to a slow passage is slow again.
import ./meter { Meter, common_time, max_notes }
import ./score {
  Bar, Extent, Fermata, GlideGoal, Span, continues_glide, has_whole_glides, max_bars,
}
import ./tempo { Tempo, duration, moderate }

part proofs/pulse

// A rit. or an accel. that's `length` sixteenth notes long, of which `done` are before this bar.
pub data Glide { goal: GlideGoal, done: u32, length: u32 }

// In a glide, `tempo` is the one that it set out from.
pub type Pulse {
  pub readonly meter: Meter,
  pub readonly tempo: Tempo,
  pub readonly glide: Glide?,
  pub readonly extent: Extent,
  pub readonly fermata: Fermata?,
}
  claim if @fermata is some(fermata) {
    fermata.beat < @meter.beats.size and @extent.has(@meter.sixteenths_before(fermata.beat))
  }
  claim 0 <= @extent.start < @extent.end <= @meter.sixteenths()
  // The whole bar is within its glide.
  claim if @glide is some(glide) { 0 <= glide.done <= glide.length - @extent.length() }

pub fn meter_at(bars: [Bar], at: Size) -> Meter {
  require at < bars.size
  claim every from in 0..=at {
    if bars[from].meter is some(written) and every i in from + 1..=at { bars[i].meter is none } {
      result == written
    }
  }

  claim if every i in 0..=at { bars[i].meter is none } { result == common_time }

  change = bars[..at + 1].find_last_where(bar => bar.meter is not none) else 0
  bars[change].meter else common_time
}

pub fn tempo_at(bars: [Bar], at: Size) -> Tempo {
  require at < bars.size
  claim every from in 0..=at {
    if bars[from].tempo is some(written) and every i in from + 1..=at { bars[i].tempo is none } {
      result == written
    }
  }

  claim if every i in 0..=at { bars[i].tempo is none } { result == moderate }

  change = bars[..at + 1].find_last_where(bar => bar.tempo is not none) else 0
  bars[change].tempo else moderate
}

pub spec fn has_same_marking(bars: [Bar], at: Int, was: [Bar], from: Int) -> Bool {
  0 <= at < bars.size
    and 0 <= from < was.size
    and meter_at(bars, at) == meter_at(was, from)
    and tempo_at(bars, at) == tempo_at(was, from)
}

fn extent_at(bars: [Bar], at: Size) -> Extent {
  require at < bars.size

  bars[at].extent(meter_at(bars, at).sixteenths())
}

pub spec fn has_same_shape(one: Bar, other: Bar) -> Bool {
  one.short == other.short and one.fermata == other.fermata
}

// These bars are the whole of one glide.
pub spec fn glides_over(bars: [Bar], first: Size, last: Size) -> Bool {
  first <= last < bars.size
    and bars[first].glide is some(:starts(_))
    and not continues_glide(bars, last + 1)
    and every i in first + 1..=last { bars[i].glide == :continues }
}

// How many sixteenth notes the bars before this one really hold.
spec fn sixteenths_before(bars: [Bar], at: Size) -> Int {
  require at <= bars.size
  claim 0 <= result <= at * max_notes * max_notes * 8

  if at == 0 {
    0
  } else {
    sixteenths_before(bars, at - 1) + extent_at(bars, at - 1).length()
  }
}

// The bars of the glide that this one is under.
pub fn glide_span(bars: [Bar], at: Size) -> Span? {
  require at < bars.size
  claim if result is some(span) { span.has(at) and glides_over(bars, span.first, span.last) }
  claim if has_whole_glides(bars) { (result is none) == (bars[at].glide is none) }

  first = try bars[..at + 1].find_last_where(bar => bar.glide != :continues)
  if bars[first].glide is none { return none }
  later = bars[at + 1..]
  Span { first, last: at + (later.find_where(bar => bar.glide != :continues) else later.size) }
}

fn glide_at(bars: [Bar], at: Size) -> Glide? {
  require at < bars.size

  // A bar glides just when that's written on it.
  claim if bars[at].glide is none { result is none }
  claim if bars[at].glide is not none and has_whole_glides(bars) { result is not none }

  // It heads for its own goal, and is measured over its own bars.
  claim every first in 0..=at {
    every last in at..bars.size {
      if glides_over(bars, first, last) {
        result is some(glide)
          and bars[first].glide == :starts(glide.goal)
          and glide.done == sixteenths_before(bars, at) - sixteenths_before(bars, first)
          and glide.length == sixteenths_before(bars, last + 1) - sixteenths_before(bars, first)
      }
    }
  }

  claim if result is some(glide) {
    0 <= glide.done <= glide.length - extent_at(bars, at).length()
  }

  span = try glide_span(bars, at)
  some(:starts(goal)) = bars[span.first].glide else panic("a glide starts with its goal")
  proof notes_add_up(bars, at + 1, span.last + 1)
  Glide {
    goal,
    done: u32(sixteenths_between(bars, span.first, at)),
    length: u32(sixteenths_between(bars, span.first, span.last + 1)),
  }
}

fn sixteenths_between(bars: [Bar], start: Size, end: Size) -> Int {
  require start <= end <= bars.size and start < bars.size
  claim result == sixteenths_before(bars, end) - sixteenths_before(bars, start) and result >= 0

  var whole = meter_at(bars, start).sixteenths(), total = 0
  for at in start..end {
    invariant whole == meter_at(bars, max(at - 1, start)).sixteenths()
    invariant total == sixteenths_before(bars, at) - sixteenths_before(bars, start)

    proof carries_on(bars, at)
    whole = bars[at].meter?.sixteenths() else whole
    total += bars[at].extent(whole).length()
  }

  total
}

pub fn pulse_at(bars: [Bar], at: Size) -> Pulse {
  require at < bars.size
  claim result.meter == meter_at(bars, at) and result.tempo == tempo_at(bars, at)
  claim result.glide == glide_at(bars, at) and result.extent == extent_at(bars, at)
  claim if bars[at].fits(result.meter) { result.fermata == bars[at].fermata }

  meter = meter_at(bars, at)
  Pulse {
    meter,
    tempo: tempo_at(bars, at),
    glide: glide_at(bars, at),
    extent: bars[at].extent(meter.sixteenths()),
    fermata: if bars[at].fits(meter) { bars[at].fermata } else { none },
  }
}

// Beats keep their places in the meter, so a short bar may have just part of its first or its last.
pub fn Pulse.first_beat(self) -> Size {
  claim never panics
  claim result < @meter.beats.size and @held_before(result) == 0 and @held_in(result) > 0

  // So the tempo of beat 0, which the chart shows, is the one that the bar opens at.
  claim @bpm(result) == @bpm(0)

  @meter.beat_at(@extent.start)
}

pub fn Pulse.last_beat(self) -> Size { @meter.beat_at(@extent.end - 1) }

// How many of the sixteenth notes that the bar holds come before this beat.
pub fn Pulse.held_before(self, beat: Int) -> Int {
  require 0 <= beat <= @meter.beats.size

  @meter.sixteenths_before(beat).clamp(@extent.start, @extent.end) - @extent.start
}

pub fn Pulse.held_in(self, beat: Int) -> Int {
  require 0 <= beat < @meter.beats.size

  @held_before(beat + 1) - @held_before(beat)
}

// How many beats a fermata adds after this one.
pub fn Pulse.added_after(self, beat: Int) -> Int {
  if @fermata is some(fermata) and fermata.beat == beat { fermata.adds } else { 0 }
}

// The time that goes by before this beat, as a number of sixteenth notes. A fermata counts here.
pub fn Pulse.spent_before(self, beat: Int) -> Int {
  require 0 <= beat <= @meter.beats.size

  if @fermata is some(fermata) and fermata.beat < beat {
    @held_before(beat) + fermata.adds * @meter.sixteenths_in(fermata.beat)
  } else {
    @held_before(beat)
  }
}

// How much of the bar has gone by, when `progress` of this beat has. If `added` isn't 0, it's
// progress through that one of the beats that the fermata adds.
pub fn Pulse.fraction_at(self, beat: Int, added: Int, progress: F64) -> F64 {
  (own, whole) = (F64(@held_in(beat)), F64(@meter.sixteenths_in(beat)))
  within = if added == 0 { progress * own } else { own + (F64(added - 1) + progress) * whole }
  (F64(@spent_before(beat)) + within) / F64(@spent_before(@meter.beats.size))
}

// The tempo that a glide is heading for, in the notes that this bar's marking counts.
pub fn Pulse.goal_bpm(self) -> Int { @glide?.goal else @tempo.bpm }

// The tempo of one beat. A glide changes it evenly, by whole numbers.
pub fn Pulse.bpm(self, beat: Int) -> Int {
  require 0 <= beat < @meter.beats.size
  claim if @glide is none { result == @tempo.bpm }

  // To within one beat a minute, it has gone as much of the way as it has used of its notes.
  claim if @glide is some(glide) {
    used = glide.done + @held_before(beat)
    error = (result - @tempo.bpm) * glide.length - (@goal_bpm() - @tempo.bpm) * used
    -glide.length < error < glide.length
  }

  // A glide never takes the band outside its marking and its goal, or to a standstill.
  claim min(@tempo.bpm, @goal_bpm()) <= result <= max(@tempo.bpm, @goal_bpm())
  claim result > 0
  claim never panics

  glide = @glide else return @tempo.bpm
  done = glide.done + @held_before(beat)
  @tempo.bpm + (@goal_bpm() - @tempo.bpm) * done / glide.length
}

// Of two beats under one glide, the later is at least as near to the goal.
pub proof fn never_turns_back(bars: [Bar], at: Size, beat: Size, later: Size, later_beat: Size) {
  require has_whole_glides(bars)
    and at <= later < bars.size <= max_bars
    and (at < later or beat <= later_beat)
  require glide_span(bars, at) is some(span) and span.has(later)
  require beat < meter_at(bars, at).beats.size and later_beat < meter_at(bars, later).beats.size

  spec goal = pulse_at(bars, at).goal_bpm()
  claim (goal - pulse_at(bars, later).bpm(later_beat)).abs()
    <= (goal - pulse_at(bars, at).bpm(beat)).abs()

  meter = meter_at(bars, at)
  beats_add_up(meter, beat, if at < later { meter.beats.size } else { later_beat })
  if at < later { notes_add_up(bars, at + 1, later) }
  prove glide_span(bars, later) == glide_span(bars, at)
  keeps_its_tempo(bars, at, later)
  gets_nearer(pulse_at(bars, at), beat, pulse_at(bars, later), later_beat)
}

// This includes any beats that a fermata adds, each as long as this one is when whole.
pub fn Pulse.beat_length(self, beat: Int) -> Int {
  bpm = @bpm(beat)
  duration(@held_in(beat), bpm, @tempo.unit)
    + @added_after(beat) * duration(@meter.sixteenths_in(beat), bpm, @tempo.unit)
}

// How long the bar's first few beats last together, each at its own tempo.
pub spec fn Pulse.time_before(self, beat: Int) -> Int {
  require 0 <= beat <= @meter.beats.size

  if beat == 0 { return 0 }
  @time_before(beat - 1)
    + duration(@held_in(beat - 1), @bpm(beat - 1), @tempo.unit)
    + @added_after(beat - 1) * duration(@meter.sixteenths_in(beat - 1), @bpm(beat - 1), @tempo.unit)
}

pub fn Pulse.bar_length(self) -> Int {
  claim result == @time_before(@meter.beats.size)

  // A steady bar lasts as long as its notes and its fermata do, less under a microsecond of
  // rounding for each beat.
  spec in_a_minute = @tempo.bpm * @tempo.unit.sixteenths
  spec added = @fermata?.adds else 0
  spec notes = @extent.length() + added * @meter.sixteenths_in(@fermata?.beat else 0)
  claim if @glide is none {
    0 <= 60_000_000 * notes - result * in_a_minute <= (@meter.beats.size + added) * in_a_minute
  }

  claim result > 0

  proof if @glide is none { rounds_down(self, @meter.beats.size) }
  var length = 0
  for beat in 0..@meter.beats.size {
    invariant length == @time_before(beat) and length >= @held_before(beat)

    length += @beat_length(beat)
  }

  length
}

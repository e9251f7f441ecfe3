// Gives the beats to click, one after another: a count-in, a passage, and then perhaps the same
// again a little faster.
import ./performance { Performance }
import ./pulse { meter_at, pulse_at, tempo_at }
import ./ramp { Ramp }
import ./score { Span }
import ./tempo { Speed, at_speed, duration }

pub type CountIn = Int where 0 <= it <= 2

// `span` is of played bars.
pub data Plan { span: Span, loops: Bool, ramp: Ramp, count_in: CountIn, counts_every_lap: Bool }

pub data Beat {
  lap: Size,
  // How many bars of count-in are left, including this one.
  count_in: CountIn,
  // The played bar that this is in, or is counting in.
  bar: Size,
  index: Size,
  start: Int,
  // These follow from the rest. `bpm` is the written tempo, before `speed` is applied.
  bpm: Int = 0,
  speed: Speed = 100,
  length: Int = 0,
}

pub fn Beat.end(self) -> Int { @start + @length }
pub fn Beat.is_count_in(self) -> Bool { @count_in > 0 }

// Every beat that's given out has the meter and tempo that are written for its bar, at its lap's
// speed. For a count-in, that bar is the first of the passage. Only a written rit. or accel. moves
// the tempo, and then a count-in holds the one that has been reached at the bar's first beat.
spec fn is_in_time(performance: Performance, plan: Plan, beat: Beat) -> Bool {
  if not (plan.span.first <= beat.bar <= plan.span.last < performance.played.size) { return false }
  if beat.count_in > 0 and beat.bar != plan.span.first { return false }

  bar = performance.played[beat.bar]
  meter = meter_at(performance.bars, bar.written)
  tempo = tempo_at(performance.bars, bar.written)
  pulse = pulse_at(performance.bars, bar.written)
  beat.index < meter.beats.size
    and (performance.bars[bar.written].glide is not none or beat.bpm == tempo.bpm)
    and beat.bpm == pulse.bpm(if beat.count_in > 0 { 0 } else { beat.index })
    and beat.speed == plan.ramp.speed(beat.lap)
    and beat.bpm > 0
    and beat.length
      == at_speed(duration(meter.sixteenths_in(beat.index), beat.bpm, tempo.unit), beat.speed)
}

pub fn first_beat(performance: Performance, plan: Plan, lap: Size, start: Int) -> Beat {
  require plan.span.last < performance.played.size
  claim is_in_time(performance, plan, result)
  claim result.count_in == plan.count_in and result.bar == plan.span.first and result.index == 0
  claim result.lap == lap and result.start == start

  beat = Beat { lap, count_in: plan.count_in, bar: plan.span.first, index: 0, start }
  timed(performance, plan, beat)
}

// This is none after the last beat of a plan that doesn't loop.
pub fn next_beat(performance: Performance, plan: Plan, beat: Beat) -> Beat? {
  spec ends_bar = beat.index + 1 >= performance.played[beat.bar].pulse.meter.beats.size
  spec ends_lap = ends_bar and beat.count_in == 0 and beat.bar >= plan.span.last
  claim (result is none) == (ends_lap and not plan.loops)
  claim if result is some(next) and is_in_time(performance, plan, beat) {
    is_in_time(performance, plan, next)
  }

  // There's never a gap, a bar that's cut short, or a change of speed partway through a lap.
  claim if result is some(next) {
    next.start == beat.start + beat.length
      and next.index == (if ends_bar { 0 } else { beat.index + 1 })
      and next.lap == (if ends_lap { beat.lap + 1 } else { beat.lap })
  }

  // A count-in runs down a bar at a time, and then no bar of the passage is skipped.
  claim if result is some(next) and not ends_lap {
    next.count_in == (if ends_bar { max(beat.count_in - 1, 0) } else { beat.count_in })
      and next.bar == (if ends_bar and beat.count_in == 0 { beat.bar + 1 } else { beat.bar })
  }

  // A later lap has the whole count-in if the plan asks for one before every lap, and otherwise
  // none.
  claim if result is some(next) and ends_lap {
    next.bar == plan.span.first
      and next.count_in == (if plan.counts_every_lap { plan.count_in } else { 0 })
  }

  var next = Beat { ..beat, index: 0, start: beat.end() }
  if beat.index + 1 < performance.played[beat.bar].pulse.meter.beats.size {
    next.index = beat.index + 1
  } else if beat.is_count_in() {
    next.count_in -= 1
  } else if beat.bar < plan.span.last {
    next.bar += 1
  } else if plan.loops {
    next.lap += 1
    next.bar = plan.span.first
    next.count_in = if plan.counts_every_lap { plan.count_in } else { 0 }
  } else {
    return none
  }

  timed(performance, plan, next)
}

// A count-in is steady even if it leads into a rit., so it takes the tempo of the first beat.
fn timed(performance: Performance, plan: Plan, beat: Beat) -> Beat {
  pulse = performance.played[beat.bar].pulse
  bpm = pulse.bpm(if beat.is_count_in() { 0 } else { beat.index })
  speed = plan.ramp.speed(beat.lap)
  written_length = duration(pulse.meter.sixteenths_in(beat.index), bpm, pulse.tempo.unit)
  Beat { ..beat, bpm, speed, length: at_speed(written_length, speed) }
}

// The beat falls where the chart says, on a clock that read `origin` at the top of the piece.
spec fn agrees_with_chart(performance: Performance, beat: Beat, origin: Int) -> Bool {
  bar = performance.played.get(beat.bar) else return false
  beat.index < bar.pulse.meter.beats.size
    and beat.start - origin == bar.start + bar.pulse.time_before(beat.index)
}

// At full speed, the clicks never drift from the chart: if one beat of a lap agrees with it, so
// does the next. So every downbeat comes just at its bar's `start`, which is the time of its mark.
pub proof fn keeps_to_the_chart(performance: Performance, plan: Plan, beat: Beat, origin: Int) {
  require is_in_time(performance, plan, beat) and beat.count_in == 0 and beat.speed == 100
  require agrees_with_chart(performance, beat, origin)
  claim if next_beat(performance, plan, beat) is some(next) and next.lap == beat.lap {
    next.count_in == 0
      and next.speed == 100
      and agrees_with_chart(performance, next, origin)
      and (next.index > 0 or next.start - origin == performance.played[next.bar].start)
  }

  bar = performance.played[beat.bar]
  prove beat.length == bar.pulse.time_before(beat.index + 1) - bar.pulse.time_before(beat.index)
  prove bar.length == bar.pulse.time_before(bar.pulse.meter.beats.size)
  if beat.bar < plan.span.last {
    prove performance.played[beat.bar + 1].start == bar.start + bar.length
  }
}

// Gives the beats to click, one after another: a count-in, a passage, and then perhaps the same
// again a little faster.
import ./performance { Performance }
import ./pulse {
  Pulse, ends_at_its_last_note, meter_at, pulse_at, starts_at_its_first_note, tempo_at,
}
import ./ramp { Ramp }
import ./score { AddedBeats, Extent, Span }
import ./tempo { Speed, at_speed, duration }

pub type CountIn = Int where 0 <= it <= 2

// `span` is of played bars.
pub data Plan { span: Span, loops: Bool, ramp: Ramp, count_in: CountIn, counts_every_lap: Bool }

// A count-in has whole bars, of which `left` are left, including this one. Before a pickup, it goes
// on through that bar's missing start. The beats that a fermata adds are numbered from 1, and have
// the index of the beat that it holds.
pub type Phase = count_in(left: CountIn) | missing_start | music | added(number: AddedBeats)

// This is only part of a beat where a pickup starts or a cut bar ends partway through one.
pub data Beat {
  lap: Size,
  phase: Phase,
  // The played bar that this is in, or is counting in.
  bar: Size,
  index: Size,
  start: Int,
  // These follow from the rest. `bpm` is the written tempo, before `speed` is applied.
  bpm: Int = 0,
  speed: Speed = 100,
  length: Int = 0,
  clicks: Bool = true,
}

pub fn Beat.end(self) -> Int { @start + @length }
pub fn Beat.is_count_in(self) -> Bool { @phase is :count_in(_) | :missing_start }

pub fn Beat.added(self) -> Int {
  if @phase is :added(number) { number } else { 0 }
}

// The part of the bar's meter that a phase goes through.
fn extent_of(pulse: Pulse, phase: Phase) -> Extent {
  match phase {
    :count_in(_) => Extent { start: 0, end: pulse.meter.sixteenths() }
    :missing_start => Extent { start: 0, end: pulse.extent.start }
    :music | :added(_) => pulse.extent
  }
}

// Where a beat starts and ends in its bar's meter, in sixteenth notes.
spec fn starts_at(pulse: Pulse, beat: Beat) -> Int {
  require beat.index < pulse.meter.beats.size

  max(
    pulse.meter.sixteenths_before(beat.index),
    if beat.is_count_in() { 0 } else { pulse.extent.start },
  )
}

spec fn ends_at(pulse: Pulse, beat: Beat) -> Int {
  require beat.index < pulse.meter.beats.size

  min(pulse.meter.sixteenths_before(beat.index + 1), phase_ends_at(pulse, beat))
}

spec fn phase_ends_at(pulse: Pulse, beat: Beat) -> Int {
  match beat.phase {
    :count_in(_) => pulse.meter.sixteenths()
    :missing_start => pulse.extent.start
    else => pulse.extent.end
  }
}

// The beat is one that its bar really has, or that's counted before the passage's first bar.
spec fn has_its_place(performance: Performance, plan: Plan, beat: Beat) -> Bool {
  if not (plan.span.first <= beat.bar <= plan.span.last < performance.played.size) { return false }
  if beat.is_count_in() and beat.bar != plan.span.first { return false }

  pulse = performance.played[beat.bar].pulse
  beat.index < pulse.meter.beats.size
    and starts_at(pulse, beat) < ends_at(pulse, beat)
    and beat.added() <= pulse.added_after(beat.index)
}

// Every beat that's given out has the meter and tempo that are written for its bar, at its lap's
// speed. For a count-in, that bar is the first of the passage. Only a written rit. or accel. moves
// the tempo, and then a count-in holds the one that has been reached at the bar's first beat.
spec fn is_in_time(performance: Performance, plan: Plan, beat: Beat) -> Bool {
  if not has_its_place(performance, plan, beat) { return false }

  bar = performance.played[beat.bar]
  meter = meter_at(performance.bars, bar.written)
  tempo = tempo_at(performance.bars, bar.written)
  pulse = pulse_at(performance.bars, bar.written)
  if beat.index >= meter.beats.size { return false }

  own = ends_at(pulse, beat) - starts_at(pulse, beat)
  sixteenths = if beat.added() > 0 { meter.sixteenths_in(beat.index) } else { own }
  (performance.bars[bar.written].glide is not none or beat.bpm == tempo.bpm)
    and beat.bpm == pulse.bpm(if beat.is_count_in() { pulse.first_beat() } else { beat.index })
    and beat.speed == plan.ramp.speed(beat.lap)
    and beat.bpm > 0
    and beat.length == at_speed(duration(sixteenths, beat.bpm, tempo.unit), beat.speed)
    and (beat.added() > 0
      or beat.clicks == (starts_at(pulse, beat) == meter.sixteenths_before(beat.index)))
    and (beat.added() == 0 or beat.clicks == brings_back(pulse, plan, beat))
}

// Of the beats that a fermata adds, only the last clicks, and only if anything follows.
spec fn brings_back(pulse: Pulse, plan: Plan, beat: Beat) -> Bool {
  require beat.index < pulse.meter.beats.size

  beat.added() == pulse.added_after(beat.index)
    and (plan.loops or beat.bar < plan.span.last or ends_at(pulse, beat) < pulse.extent.end)
}

// The beat starts at the top of the meter if it's counted, and otherwise at its bar's first note.
spec fn opens_phase(performance: Performance, beat: Beat) -> Bool {
  bar = performance.played.get(beat.bar) else return false
  beat.index == (if beat.is_count_in() { 0 } else { bar.pulse.first_beat() })
}

pub fn first_beat(performance: Performance, plan: Plan, lap: Size, start: Int) -> Beat {
  require plan.span.last < performance.played.size
  claim is_in_time(performance, plan, result)
  claim result.phase == (if plan.count_in > 0 { Phase.count_in(plan.count_in) } else { :music })
  claim result.bar == plan.span.first and opens_phase(performance, result)
  claim result.lap == lap and result.start == start

  phase = if plan.count_in > 0 { Phase.count_in(plan.count_in) } else { :music }
  opening(performance, plan, Beat { lap, phase, bar: plan.span.first, index: 0, start })
}

// This is none after the last beat of a plan that doesn't loop.
pub fn next_beat(performance: Performance, plan: Plan, beat: Beat) -> Beat? {
  require beat.bar < performance.played.size
  require beat.index < performance.played[beat.bar].pulse.meter.beats.size

  spec here = performance.played[beat.bar].pulse
  spec holds = not beat.is_count_in() and beat.added() < here.added_after(beat.index)
  spec ends_bar = not holds and ends_at(here, beat) == phase_ends_at(here, beat)
  spec ends_lap = ends_bar and not beat.is_count_in() and beat.bar >= plan.span.last
  claim (result is none) == (ends_lap and not plan.loops)
  claim if result is some(next) and is_in_time(performance, plan, beat) {
    is_in_time(performance, plan, next)
  }

  // There's never a gap, a beat that's left out, or a change of speed partway through a lap.
  claim if result is some(next) {
    next.start == beat.start + beat.length
      and (if ends_bar {
        opens_phase(performance, next)
      } else {
        next.index == (if holds { beat.index } else { beat.index + 1 })
      })
      and next.lap == (if ends_lap { beat.lap + 1 } else { beat.lap })
  }

  // A count-in runs down a bar at a time, and counts any missing start. Then no bar of the passage
  // is skipped, and every fermata is held in full.
  claim if result is some(next) and not ends_lap {
    next.bar == (if ends_bar and not beat.is_count_in() { beat.bar + 1 } else { beat.bar })
      and next.phase == match beat.phase {
        _ if holds => Phase.added(beat.added() + 1)
        :added(_) => Phase.music
        _ if not ends_bar => beat.phase
        :count_in(left) if left > 1 => Phase.count_in(left - 1)
        :count_in(_) if here.extent.start > 0 => Phase.missing_start
        else => Phase.music
      }
  }

  // A later lap has the whole count-in if the plan asks for one before every lap. Otherwise it has
  // just a pickup's missing start, and not even that after a cut bar of the same length.
  claim if result is some(next) and ends_lap {
    missing = performance.played[plan.span.first].pulse.extent.start
    closing = performance.bars[performance.played[plan.span.last].written]
    next.bar == plan.span.first
      and next.phase
        == if plan.counts_every_lap and plan.count_in > 0 {
          Phase.count_in(plan.count_in)
        } else if missing == 0 or closing.short is some(:cut(length)) and length == missing {
          Phase.music
        } else {
          Phase.missing_start
        }
  }

  pulse = performance.played[beat.bar].pulse
  var next = Beat { ..beat, start: beat.end() }
  if not beat.is_count_in() and beat.added() < pulse.added_after(beat.index) {
    next.phase = :added(beat.added() + 1)
    return timed(performance, plan, next)
  }

  if beat.phase is :added(_) { next.phase = :music }
  if not is_last_in_bar(pulse, beat) {
    next.index += 1
    return timed(performance, plan, next)
  }

  if beat.phase is :count_in(left) and left > 1 {
    next.phase = :count_in(left - 1)
  } else if beat.phase is :count_in(_) and pulse.extent.start > 0 {
    next.phase = :missing_start
  } else if beat.is_count_in() {
    next.phase = :music
  } else if beat.bar < plan.span.last {
    next.bar += 1
  } else if plan.loops {
    next.lap += 1
    next.bar = plan.span.first
    next.phase = between_laps(performance, plan)
  } else {
    return none
  }

  opening(performance, plan, next)
}

fn is_last_in_bar(pulse: Pulse, beat: Beat) -> Bool {
  pulse.meter.sixteenths_before(beat.index + 1) >= extent_of(pulse, beat.phase).end
}

// With no count-in, a pickup's missing start keeps the meter from limping, unless the loop's last
// bar is cut to stand in for it.
fn between_laps(performance: Performance, plan: Plan) -> Phase {
  if plan.counts_every_lap and plan.count_in > 0 { return :count_in(plan.count_in) }
  missing = performance.played[plan.span.first].pulse.extent.start
  last = performance.bars[performance.played[plan.span.last].written]
  if missing > 0 and last.short != :cut(missing) { :missing_start } else { :music }
}

// Moves a beat to the first place that its phase has in its bar.
fn opening(performance: Performance, plan: Plan, beat: Beat) -> Beat {
  index = if beat.is_count_in() { 0 } else { performance.played[beat.bar].pulse.first_beat() }
  timed(performance, plan, Beat { ..beat, index })
}

// A count-in is steady even if it leads into a rit., so it takes the tempo of the first beat.
fn timed(performance: Performance, plan: Plan, beat: Beat) -> Beat {
  claim if has_its_place(performance, plan, beat) { is_in_time(performance, plan, result) }
  claim (result.lap, result.phase, result.bar, result.index, result.start)
    == (beat.lap, beat.phase, beat.bar, beat.index, beat.start)

  pulse = performance.played[beat.bar].pulse
  bpm = pulse.bpm(if beat.is_count_in() { pulse.first_beat() } else { beat.index })
  speed = plan.ramp.speed(beat.lap)
  var sixteenths = pulse.meter.sixteenths_in(beat.index), clicks = true
  if beat.phase is :added(number) {
    is_followed = plan.loops or beat.bar < plan.span.last or not is_last_in_bar(pulse, beat)
    clicks = number == pulse.added_after(beat.index) and is_followed
  } else {
    (extent, from) = (extent_of(pulse, beat.phase), pulse.meter.sixteenths_before(beat.index))
    sixteenths = min(from + sixteenths, extent.end) - max(from, extent.start)
    clicks = from >= extent.start
  }

  length = at_speed(duration(sixteenths, bpm, pulse.tempo.unit), speed)
  Beat { ..beat, bpm, speed, length, clicks }
}

// The band never trips on the way in. From one counted beat to whatever follows it, the tempo holds
// and the meter goes straight on, and the music starts with its bar's first note.
pub proof fn brings_the_band_in(performance: Performance, plan: Plan, beat: Beat) {
  require is_in_time(performance, plan, beat) and beat.is_count_in()

  spec pulse = performance.played[plan.span.first].pulse
  claim if next_beat(performance, plan, beat) returns following {
    following is some(next)
      and next.bar == plan.span.first
      and next.start == beat.end()
      and (next.bpm, next.speed) == (beat.bpm, beat.speed)
      and next.index < pulse.meter.beats.size
      and (starts_at(pulse, next) == ends_at(pulse, beat)
        or starts_at(pulse, next) == 0 and ends_at(pulse, beat) == pulse.meter.sixteenths())
      and (next.is_count_in()
        or next.phase == :music and starts_at(pulse, next) == pulse.extent.start)
  }
}

// How far into its bar a beat starts, or else one of those that its fermata adds.
spec fn time_into_bar(pulse: Pulse, index: Size, added: Int) -> Int {
  require index < pulse.meter.beats.size

  if added == 0 { return pulse.time_before(index) }
  pulse.time_before(index)
    + duration(pulse.held_in(index), pulse.bpm(index), pulse.tempo.unit)
    + (added - 1) * duration(pulse.meter.sixteenths_in(index), pulse.bpm(index), pulse.tempo.unit)
}

// The beat falls where the chart says, on a clock that read `origin` at the top of the piece.
spec fn agrees_with_chart(performance: Performance, beat: Beat, origin: Int) -> Bool {
  bar = performance.played.get(beat.bar) else return false
  beat.index < bar.pulse.meter.beats.size
    and beat.start - origin == bar.start + time_into_bar(bar.pulse, beat.index, beat.added())
}

// At full speed, the clicks never drift from the chart: if one beat of a lap agrees with it, so
// does the next. So every bar begins just at its `start`, which is the time of its mark.
pub proof fn keeps_to_the_chart(performance: Performance, plan: Plan, beat: Beat, origin: Int) {
  require is_in_time(performance, plan, beat) and not beat.is_count_in() and beat.speed == 100
  require agrees_with_chart(performance, beat, origin)
  claim if next_beat(performance, plan, beat) is some(next) and next.lap == beat.lap {
    not next.is_count_in()
      and next.speed == 100
      and agrees_with_chart(performance, next, origin)
      and (next.bar == beat.bar or next.start - origin == performance.played[next.bar].start)
  }

  bar = performance.played[beat.bar]
  (pulse, index) = (bar.pulse, beat.index)
  prove pulse == pulse_at(performance.bars, bar.written)
  prove beat.bpm == pulse.bpm(index)
  prove pulse.held_in(index) == ends_at(pulse, beat) - starts_at(pulse, beat)
  prove beat.length
    == time_into_bar(pulse, index, beat.added() + 1) - time_into_bar(pulse, index, beat.added())
  prove time_into_bar(pulse, index, pulse.added_after(index) + 1) == pulse.time_before(index + 1)
  prove bar.length == pulse.time_before(pulse.meter.beats.size)
  if is_last_in_bar(pulse, beat) {
    ends_at_its_last_note(pulse, index + 1, pulse.meter.beats.size)
  }

  if beat.bar < plan.span.last {
    later = performance.played[beat.bar + 1]
    prove later.start == bar.start + bar.length
    starts_at_its_first_note(later.pulse, later.pulse.first_beat())
  }

  if next_beat(performance, plan, beat) is some(next) and next.lap == beat.lap {
    if beat.added() < pulse.added_after(index) {
      prove next.bar == beat.bar and next.index == index and next.added() == beat.added() + 1
      prove agrees_with_chart(performance, next, origin)
    } else if not is_last_in_bar(pulse, beat) {
      prove next.bar == beat.bar and next.index == index + 1 and next.added() == 0
      prove agrees_with_chart(performance, next, origin)
    } else {
      prove next.bar == beat.bar + 1 and next.added() == 0
      prove next.start - origin == performance.played[next.bar].start
      prove agrees_with_chart(performance, next, origin)
    }
  }
}

// Compares all that the conductor gives out with a plain model, which walks through one sixteenth
// note at a time.
import ./clicks { Tone, tone_of }
import ./conductor { CountIn, Plan, first_beat, next_beat }
import ./meter { Meter }
import ./performance { Performance, perform }
import ./ramp { Ramp }
import ./score { Bar, Span }
import ./tangles { renumbered, uneven_bars }
import ./tempo { Tempo }

// `beat` is the length of the beat that starts on this sixteenth, or 0 if none does.
data Sixteenth { place: Int, number: Int, beat: Int, bpm: Int }
data ModelBar { meter: List<Sixteenth>, held: List<Sixteenth>, unit: Int }

fn lay_out(bars: [Bar]) -> List<ModelBar> {
  var meter = Meter { beats: [1, 1, 1, 1], note: 4 }, tempo = Tempo { bpm: 120 }
  var laid = List<ModelBar>()
  for bar in bars {
    if bar.meter is some(next) { meter = copy next }
    if bar.tempo is some(next) { tempo = next }
    var all = List<Sixteenth>()
    for number, notes in meter.beats {
      size = notes * 16 / meter.note
      for i in 0..size {
        all.push(Sixteenth {
          place: all.size,
          number,
          beat: if i == 0 { size } else { 0 },
          bpm: tempo.bpm,
        })
      }
    }

    held = match bar.short {
      some(:pickup(length)) => all[all.size - length..].list()
      some(:cut(length)) => all[..length].list()
      none => copy all
    }

    laid.push(ModelBar { meter: all, held, unit: tempo.unit.sixteenths })
  }

  for first, bar in bars {
    some(:starts(goal)) = bar.glide else continue
    var end = first + 1, done = 0
    while bars.get(end)?.glide == :continues { end += 1 }

    length = laid[first..end].sum(it => it.held.size)
    for at in first..end {
      for edit note in laid[at].held {
        note.bpm += (goal - note.bpm) * done / length
        done += 1
      }
    }
  }

  laid
}

// Times are in microseconds. `bar_starts` has one for each bar of each lap.
data Heard { now: F64 = 0.0, clicks: List<(F64, Tone)> = [], bar_starts: List<F64> = [] }

fn Heard.pass(edit self, sixteenths: Int, bpm: Int, unit: Int, speed: Int) {
  @now += 6.0e9 * F64(sixteenths) / F64(bpm * unit * speed)
}

fn Heard.count(edit self, bar: ModelBar, up_to: Int, speed: Int) {
  for note in bar.meter[..up_to] {
    tone = if note.number == 0 { Tone.count_downbeat } else { :count_beat }
    if note.beat > 0 { @clicks.push((@now, tone)) }
    @pass(1, bar.held[0].bpm, bar.unit, speed)
  }
}

fn Heard.play(edit self, written: Bar, bar: ModelBar, speed: Int, is_last: Bool) {
  @bar_starts.push(@now)
  var bpm = bar.held[0].bpm, whole = 0
  for i, note in bar.held {
    if note.beat > 0 {
      @clicks.push((@now, if note.number == 0 { Tone.downbeat } else { :beat }))
      (bpm, whole) = (note.bpm, note.beat)
    }

    @pass(1, bpm, bar.unit, speed)
    next = bar.held.get(i + 1)
    if written.fermata is some(fermata)
        and fermata.beat == note.number
        and next?.number != note.number {
      @pass((fermata.adds - 1) * whole, bpm, bar.unit, speed)
      if next is not none or not is_last { @clicks.push((@now, :count_beat)) }
      @pass(whole, bpm, bar.unit, speed)
    }
  }
}

fn modeled(bars: [Bar], order: [Size], plan: Plan, speeds: [Int]) -> Heard {
  laid = lay_out(bars)
  first = laid[order[0]]
  missing = first.held[0].place
  var heard = Heard {}
  for lap, speed in speeds {
    counted = if lap == 0 or plan.counts_every_lap { plan.count_in } else { 0 }
    for _ in 0..counted { heard.count(first, first.meter.size, speed) }

    is_made_up = bars[order[order.size - 1]].short is some(:cut(length)) and length == missing
    if counted > 0 or lap > 0 and not is_made_up { heard.count(first, missing, speed) }
    for i, at in order {
      heard.play(bars[at], laid[at], speed, i + 1 == order.size and not plan.loops)
    }
  }

  heard
}

fn conducted(performance: Performance, plan: Plan, laps: Int) -> Heard {
  var heard = Heard {}, next = some(first_beat(performance, plan, 0, 0)), playing = (-1, -1)
  while next is some(beat) and beat.lap < laps {
    if beat.clicks { heard.clicks.push((F64(beat.start), tone_of(beat))) }
    if not beat.is_count_in() and playing != (beat.lap, beat.bar) {
      heard.bar_starts.push(F64(beat.start))
      playing = (beat.lap, beat.bar)
    }

    heard.now = F64(beat.end())
    next = next_beat(performance, plan, beat)
  }

  heard
}

fn times(heard: Heard) -> List<F64> {
  heard.clicks.map(click => click.0) + heard.bar_starts + [heard.now]
}

fn expect_alike(heard: Heard, model: Heard) {
  expect heard.clicks.map(click => click.1) == model.clicks.map(click => click.1)
  (real, ideal) = (times(heard), times(model))
  expect real.size == ideal.size
  for i, time in real { expect (time - ideal[i]).abs() < 1000.0 }
}

test "three laps of any loop click as the model does, to the millisecond" (
  seed: u64,
  ends: (u8, u8),
  count_in: CountIn,
  counts_every_lap: Bool,
) {
  bars = renumbered(uneven_bars(seed), seed)
  performance = perform(bars) catch _ { return }
  first = Int(ends.0) % performance.played.size
  span = Span { first, last: min(first + Int(ends.1) % 5, performance.played.size - 1) }
  ramp = Ramp { start: 70, step: 25, goal: 110 }
  plan = Plan { span, loops: true, ramp, count_in, counts_every_lap }
  order = performance.played[span.first..span.last + 1].map(bar => bar.written)
  expect_alike(conducted(performance, plan, 3), modeled(bars, order, plan, [70, 95, 110]))
}

test "a whole piece clicks as the model does, and each bar starts just when the chart says" (
  seed: u64,
) {
  bars = uneven_bars(seed)
  performance = perform(bars) catch _ { return }
  span = Span { first: 0, last: performance.played.size - 1 }
  ramp = Ramp { start: 100, step: 0, goal: 100 }
  plan = Plan { span, loops: false, ramp, count_in: 0, counts_every_lap: true }
  heard = conducted(performance, plan, 1)
  expect_alike(heard, modeled(bars, performance.played.map(bar => bar.written), plan, [100]))
  expect heard.bar_starts == performance.played.map(bar => F64(bar.start))
  expect heard.now == F64(performance.length())
}

// Plays the piece. Clicks are handed to the speaker ahead of time, so that they're exact even when
// the page is busy, and the screen follows the same beats by the clock.
import ../rules/clicks { tone_of }
import ../rules/conductor { Beat, Plan, first_beat, next_beat }
import ../rules/performance { Performance }
import ../rules/ramp { steady }
import ../rules/score { Span }
import ./library
import ./speaker { Speaker }

// This gives a wireless speaker time to sound the first click.
const lead_time = 300ms

// A hidden tab's timers may run only once a second.
const lookahead = 1500ms
const refill_every = 250ms

// The played bar that Play starts from.
pub var cursor: Size = 0

// The beat that's sounding, and how far through it is, from 0 to 1.
pub var beat: Beat? = none
pub var progress = 0.0
var upcoming = Deque<Beat>()

pub live is_playing = conduct.running

pub fn play() {
  performance = library.performance else return
  span = Span { first: @cursor, last: performance.played.size - 1 }
  conduct(performance, Plan {
    span,
    loops: false,
    ramp: steady,
    count_in: 1,
    counts_every_lap: true,
  })
}

pub fn pause() {
  conduct.stop()
  fall_silent()
}

pub fn toggle() {
  if @is_playing { pause() } else { play() }
}

pub fn rewind() {
  pause()
  @cursor = 0
}

fn fall_silent() {
  Speaker.hush()
  @upcoming.clear()
  @beat = none
  @progress = 0.0
}

action conduct(performance: Performance, plan: Plan) {
  restart if running

  // With no sound, the beat still flashes.
  _ = await Speaker.wake()
  var next = some(first_beat(performance, plan, 0, Clock.monotonic_micros() + lead_time.micros()))
  while next is not none or not @upcoming.is_empty() or @progress < 1.0 {
    while next is some(due) and due.start < Clock.monotonic_micros() + lookahead.micros() {
      Speaker.click(due.start, tone_of(due))
      @upcoming.push_back(due)
      next = next_beat(performance, plan, due)
    }

    await sleep(refill_every)
    follow_clock()
  }

  fall_silent()
  @cursor = 0
}

task animate {
  run while @is_playing

  loop {
    _ = await Window.next_frame()
    follow_clock()
  }
}

fn follow_clock() {
  now = Clock.monotonic_micros()
  while @upcoming.first() is some(due) and due.start <= now { @beat = @upcoming.pop_front() }

  sounding = @beat else return
  @cursor = sounding.bar
  @progress = min(F64(now - sounding.start) / F64(sounding.length), 1.0)
}

// The played bar that the playhead is in.
pub live bar = library.performance?.played.get(@cursor)

// How far through its bar the playhead is, from 0 to 1. It waits at the start during a count-in.
pub live through_bar = if @beat is some(beat) and not beat.is_count_in() and @bar is some(bar) {
  bar.pulse.meter.fraction_at(beat.index, @progress)
} else {
  0.0
}

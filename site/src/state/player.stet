// Plays the piece. Clicks are handed to the speaker ahead of time, so that they're exact even when
// the page is busy, and the screen follows the same beats by the clock.
import browser
import widgets/toasts
import ../rules/clicks { tone_of }
import ../rules/conductor { Beat, Plan, first_beat, next_beat }
import ../rules/performance { Performance }
import ../rules/ramp { Ramp }
import ../rules/score { Span }
import ../rules/tempo { full_speed }
import ./library
import ./practice { Settings }
import ./speaker { Speaker }

// This gives a wireless speaker time to sound the first click.
const lead_time = 300ms

// A hidden tab's timers may run only once a second.
const lookahead = 1500ms
const refill_every = 250ms

// Where Play goes on from: a played bar of the piece, or a lap of the loop.
var resume_bar: Size = 0
var lap: Size = 0

// The beat that's sounding, and how far through it is, from 0 to 1.
pub var beat: Beat? = none
var progress = 0.0
var upcoming = Deque<Beat>()

pub live is_playing = conduct.running

// The played bar that the playhead is in. An edit may have shortened the piece since it was set.
live wanted_bar = @beat?.bar else (practice.passage?.first else @resume_bar)

pub live cursor = if @wanted_bar < (library.performance?.played.size else 0) {
  @wanted_bar
} else {
  0
}

pub live bar = library.performance?.played.get(@cursor)

// How far through its bar the playhead is, from 0 to 1. It waits at the start during a count-in.
pub live through_bar = if @beat is some(beat) and not beat.is_count_in() and @bar is some(bar) {
  bar.pulse.fraction_at(beat.index, beat.added(), @progress)
} else {
  0.0
}

live planned_speed = if practice.passage is none {
  full_speed
} else {
  practice.settings.ramp.speed(@lap)
}

pub live speed = @beat?.speed else @planned_speed

pub fn play() {
  performance = library.performance else return
  fall_silent()
  conduct(performance, practice.plan(performance, @cursor))
}

pub fn pause() {
  conduct.stop()
  fall_silent()
}

pub fn toggle() {
  if @is_playing { pause() } else { play() }
}

pub fn rewind() {
  pause()
  (@resume_bar, @lap) = (0, 0)
}

pub fn go_to(played_bar: Size) {
  practice.choose(none)
  @resume_bar = played_bar
  go_to_lap(0)
}

pub fn loop_over(span: Span) {
  practice.choose(span)
  go_to_lap(0)
}

pub fn clear_loop() { go_to(@cursor) }

// A change while playing starts again with a count-in, so that the band can follow it.
pub fn go_to_lap(number: Size) {
  @lap = number
  if @is_playing { play() }
}

pub fn set_ramp(ramp: Ramp) {
  practice.save(Settings { ..practice.settings, ramp })
  go_to_lap(0)
}

pub fn adjust(settings: Settings) {
  practice.save(settings)
  go_to_lap(@lap)
}

task pause_on_edit {
  restart on library.bars

  pause()
}

task follow_volume {
  restart on practice.settings.volume

  Speaker.set_volume(practice.settings.volume)
}

fn fall_silent() {
  Speaker.hush()
  @upcoming.clear()
  @beat = none
  @progress = 0.0
}

action conduct(performance: Performance, plan: Plan) {
  restart if running

  if await Speaker.wake() is not :ready {
    toasts.show("This browser won't play sound, so the beat only flashes.", kind: :warning)
  }

  var next =
    some(first_beat(performance, plan, @lap, Clock.monotonic_micros() + lead_time.micros()))
  while next is not none or not @upcoming.is_empty() or @progress < 1.0 {
    while next is some(due) and due.start < Clock.monotonic_micros() + lookahead.micros() {
      if due.clicks { Speaker.click(due.start, tone_of(due)) }
      @upcoming.push_back(due)
      next = next_beat(performance, plan, due)
    }

    await sleep(refill_every)
    follow_clock()
  }

  fall_silent()
  @resume_bar = 0
}

task animate {
  run while @is_playing

  loop {
    _ = await Window.next_frame()
    follow_clock()
  }
}

var is_in_sight = Window.is_visible()

task follow_visibility {
  loop {
    await Window.wait_for(["visibilitychange"])
    @is_in_sight = Window.is_visible()
  }
}

// Nobody touches a phone that's on a music stand. The lock is a courtesy, so a refusal is ignored.
// A browser takes it back from a hidden page, which has to ask again when it's shown.
task keep_screen_on {
  if not navigator.supports("wakeLock") { return }
  loop {
    await until @is_playing and @is_in_sight
    lock = some(await navigator.wake_lock.request()) catch _ { none }
    await until not (@is_playing and @is_in_sight)
    if lock is some(held) {
      await held.release() catch _ {}
    }
  }
}

fn follow_clock() {
  now = Clock.monotonic_micros()
  while @upcoming.first() is some(due) and due.start <= now { @beat = @upcoming.pop_front() }

  sounding = @beat else return
  (@resume_bar, @lap) = (sounding.bar, sounding.lap)
  @progress = min(F64(now - sounding.start) / F64(sounding.length), 1.0)
}

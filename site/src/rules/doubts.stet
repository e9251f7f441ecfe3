// Warns of what looks like a slip in a piece that can still be played.
import ./names { bar_text, ranges_of, span_title }
import ./performance { Performance }
import ./pulse { glide_span, pulse_at }
import ./route { Arrival }
import ./score { Bar }
import ./sections { section_at }

pub data Doubt { bar: Size, text: Text }

// The bars and signs that have no effect on what's played.
pub fn doubts(performance: Performance) -> List<Doubt> {
  var found = List<Doubt>(), unplayed = List<Size>()
  for at, passes in performance.passes_by_bar() {
    if passes.is_empty() {
      unplayed.push(at)
    } else if idle_sign(performance, at) is some(text) {
      found.push(Doubt { bar: at, text })
    }
  }

  for run in ranges_of(performance.bars, unplayed) {
    found.push(Doubt {
      bar: run.first,
      text: "{span_title(performance.bars, run)} will never be played.",
    })
  }

  found.sorted_by(doubt => doubt.bar)
}

fn idle_sign(performance: Performance, at: Size) -> Text? {
  bars = performance.bars
  bar = bars[at]
  if bar.opens_repeat and section_at(bars, at).rounds == 1 {
    "The repeat that starts in {bar_text(bars, at)} has no end."
  } else if bar.jump is not none and not leaves_by(performance, at, :jump) {
    "The jump in {bar_text(bars, at)} is never taken."
  } else if bar.has_to_coda and not leaves_by(performance, at, :coda) {
    "No jump “al Coda” reaches the To Coda in {bar_text(bars, at)}."
  } else if bar.has_fine and performance.played.last()?.written != at {
    "No jump “al Fine” reaches the Fine in {bar_text(bars, at)}."
  } else if bar.glide is some(:starts(goal)) and not changes_a_beat(bars, at) {
    "The rit. or accel. in {bar_text(bars, at)} changes no beat on its way to {goal}."
  } else {
    none
  }
}

// A glide has gone furthest by its last beat.
fn changes_a_beat(bars: [Bar], at: Size) -> Bool {
  span = glide_span(bars, at) else return false
  pulse = pulse_at(bars, span.last)
  pulse.bpm(pulse.last_beat()) != pulse.tempo.bpm
}

fn leaves_by(performance: Performance, at: Size, arrival: Arrival) -> Bool {
  played = performance.played
  for next in 1..played.size {
    if played[next - 1].written == at and played[next].arrival == arrival { return true }
  }

  false
}

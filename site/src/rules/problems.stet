// Puts into words why a piece or an edit was refused, and what looks like a slip in a piece that
// wasn't.
import ./edits { GlideClash, Misfit, SharedNumber }
import ./names { bar_text, ranges_of, span_text, span_title }
import ./performance { Performance, perform }
import ./pulse { glide_span, pulse_at }
import ./route { Arrival }
import ./score { Bar, Jump, Span }
import ./sections { section_at }
import ./unfold {
  Refusal, comes_round_in_time, has_lost_sign, is_circuit, is_playable, max_played_bars,
}

// `culprit` is the bar to blame, and `circuit` has the bars that would be played forever.
pub data Explanation { title: Text, detail: Text, culprit: Size? = none, circuit: List<Size> = [] }

pub type Outcome = playable(Performance) | refused(Explanation)

// This is what the page shows for a piece.
pub fn outcome_of(bars: [Bar]) -> Outcome {
  claim (result is :playable(_)) == is_playable(bars)
  claim if result is :playable(performance) { performance.bars == bars }

  // An endless jump is pointed out, and the bars that are shown in red are the ones at fault.
  claim if comes_round_in_time(bars) and not has_lost_sign(bars) {
    result is :refused(explanation) and not explanation.circuit.is_empty()
  }

  claim if result is :refused(explanation) and not explanation.circuit.is_empty() {
    is_circuit(bars, explanation.circuit) and explanation.culprit == explanation.circuit.last()
  }

  :playable(perform(bars) catch refusal { return :refused(explain(bars, refusal)) })
}

fn explain(bars: [Bar], refusal: Refusal) -> Explanation {
  claim if refusal is :endless(circuit) {
    result.circuit == circuit and result.culprit == circuit.last()
  } else {
    result.circuit.is_empty()
  }

  claim if refusal is :no_target(at) | :no_coda(at) { result.culprit == at }

  match refusal {
    :endless(circuit) => explain_circuit(bars, circuit)
    :no_target(at) => Explanation {
      title: "The jump in {bar_text(bars, at)} has nowhere to go",
      detail: match jump_at(bars, at).target {
        :mark(name) => "Put the mark {name} on an earlier bar, or choose another jump."
        else => "Put a segno on the bar that it should go back to."
      },
      culprit: at,
    }
    :no_coda(at) => Explanation {
      title: "The To Coda in {bar_text(bars, at)} has nowhere to go",
      detail: "Put a coda sign on a later bar.",
      culprit: at,
    }
    :too_long => Explanation {
      title: "This piece is too long to play",
      detail: "It unfolds to more than {max_played_bars.with_commas()} {if bars.any(bar => bar.is_pickup()) { "bars and pickups" } else { "bars" }}. Try fewer repeats.",
    }
    :nothing_played => Explanation {
      title: "No bar would be played",
      detail: "Every bar is under an ending that never comes up.",
      culprit: 0,
    }
  }
}

// A circuit starts where a jump lands, so its last bar has that jump.
fn explain_circuit(bars: [Bar], circuit: [Size]) -> Explanation {
  at = circuit[circuit.size - 1]
  jump = jump_at(bars, at)
  reason = if jump.goal == :fine {
    "no Fine stops it"
  } else if circuit.any(bar => bars[bar].has_to_coda) and circuit.any(bar => bars[bar].has_coda) {
    "its coda doesn't lead past the jump"
  } else {
    "no To Coda leads out"
  }

  Explanation {
    title: "The jump in {bar_text(bars, at)} would repeat forever",
    detail: "{jump.text()} goes back to {bar_text(bars, circuit[0])}, but {reason}, so it comes round to {bar_text(bars, at)} again.",
    culprit: at,
    circuit,
  }
}

fn jump_at(bars: [Bar], at: Size) -> Jump {
  bars[at].jump else panic("only a jump is blamed for this")
}

pub fn explain_clash(bars: [Bar], clash: GlideClash) -> Text {
  match clash {
    :overlaps(glide) =>
      "That would overlap the rit. or accel. in {span_text(bars, glide)}. Remove that one first."
    :splits(glide) => "That's only part of the rit. or accel. in {span_text(bars, glide)}. Select all of it to duplicate it."
    :holds_tempo(glide, bar) => "A rit. or accel. over {span_text(bars, glide)} can't have a tempo in {bar_text(bars, bar)}. Only its first bar can have one."
  }
}

// The bar is named as it is in `bars`, which the refused edit has left alone.
pub fn explain_misfit(bars: [Bar], misfit: Misfit) -> Text {
  (bar, meter, name) = (misfit.bar, misfit.meter, bar_text(bars, misfit.at))
  if bar.short is some(short) and short.length() >= meter.sixteenths() {
    return "That would leave {name} with a length of {meter.length_text(short.length())}, which is no shorter than its meter of {meter.text()}."
  }

  fermata = bar.fermata else panic("only a length or a fermata can fail to fit")
  "That would leave the fermata in {name} without its beat, since beat {fermata.beat + 1} wouldn't start in that bar."
}

pub fn explain_shared_number(shared: SharedNumber) -> Text {
  "That would give two bars the number {shared.number}. Each needs its own, so change a typed number to make room."
}

pub data Doubt { bar: Size, text: Text }

// The bars and signs that have no effect on what's played.
pub fn doubts(performance: Performance) -> List<Doubt> {
  var found = List<Doubt>(), unplayed = List<Size>()
  for at, passes in performance.passes_by_bar() {
    if passes.is_empty() {
      unplayed.push(at)
    } else if idle_sign(performance, at) is some(text) {
      found.push(Doubt { bar: at, text })
    }
  }

  for run in ranges_of(performance.bars, unplayed) {
    found.push(Doubt {
      bar: run.first,
      text: "{span_title(performance.bars, run)} will never be played.",
    })
  }

  found.sorted_by(doubt => doubt.bar)
}

fn idle_sign(performance: Performance, at: Size) -> Text? {
  bars = performance.bars
  bar = bars[at]
  if bar.opens_repeat and section_at(bars, at).rounds == 1 {
    "The repeat that starts in {bar_text(bars, at)} has no end."
  } else if bar.jump is not none and not leaves_by(performance, at, :jump) {
    "The jump in {bar_text(bars, at)} is never taken."
  } else if bar.has_to_coda and not leaves_by(performance, at, :coda) {
    "No jump “al Coda” reaches the To Coda in {bar_text(bars, at)}."
  } else if bar.has_fine and performance.played.last()?.written != at {
    "No jump “al Fine” reaches the Fine in {bar_text(bars, at)}."
  } else if bar.glide is some(:starts(goal)) and not changes_a_beat(bars, at) {
    "The rit. or accel. in {bar_text(bars, at)} changes no beat on its way to {goal}."
  } else {
    none
  }
}

// A glide has gone furthest by its last beat.
fn changes_a_beat(bars: [Bar], at: Size) -> Bool {
  span = glide_span(bars, at) else return false
  pulse = pulse_at(bars, span.last)
  pulse.bpm(pulse.last_beat()) != pulse.tempo.bpm
}

fn leaves_by(performance: Performance, at: Size, arrival: Arrival) -> Bool {
  played = performance.played
  for next in 1..played.size {
    if played[next - 1].written == at and played[next].arrival == arrival { return true }
  }

  false
}

// What comes of a piece: its performance, or else why it can't be played, in words.
import ./names { bar_text }
import ./performance { Performance, perform }
import ./score { Bar, Jump }
import ./unfold {
  Refusal, comes_round_in_time, has_lost_sign, is_circuit, is_playable, max_played_bars,
}

// `culprit` is the bar to blame, and `circuit` has the bars that would be played forever.
pub data Explanation { title: Text, detail: Text, culprit: Size? = none, circuit: List<Size> = [] }

pub type Outcome = playable(Performance) | refused(Explanation)

// This is what the page shows for a piece.
pub fn outcome_of(bars: [Bar]) -> Outcome {
  claim (result is :playable(_)) == is_playable(bars)
  claim if result is :playable(performance) { performance.bars == bars }

  // An endless jump is pointed out, and the bars that are shown in red are the ones at fault.
  claim if comes_round_in_time(bars) and not has_lost_sign(bars) {
    result is :refused(explanation) and not explanation.circuit.is_empty()
  }

  claim if result is :refused(explanation) and not explanation.circuit.is_empty() {
    is_circuit(bars, explanation.circuit) and explanation.culprit == explanation.circuit.last()
  }

  :playable(perform(bars) catch refusal { return :refused(explain(bars, refusal)) })
}

fn explain(bars: [Bar], refusal: Refusal) -> Explanation {
  claim if refusal is :endless(circuit) {
    result.circuit == circuit and result.culprit == circuit.last()
  } else {
    result.circuit.is_empty()
  }

  claim if refusal is :no_target(at) | :no_coda(at) { result.culprit == at }

  match refusal {
    :endless(circuit) => explain_circuit(bars, circuit)
    :no_target(at) => Explanation {
      title: "The jump in {bar_text(bars, at)} has nowhere to go",
      detail: match jump_at(bars, at).target {
        :mark(name) => "Put the mark {name} on an earlier bar, or choose another jump."
        else => "Put a segno on the bar that it should go back to."
      },
      culprit: at,
    }
    :no_coda(at) => Explanation {
      title: "The To Coda in {bar_text(bars, at)} has nowhere to go",
      detail: "Put a coda sign on a later bar.",
      culprit: at,
    }
    :too_long => Explanation {
      title: "This piece is too long to play",
      detail: "It unfolds to more than {max_played_bars.with_commas()} {if bars.any(bar => bar.is_pickup()) { "bars and pickups" } else { "bars" }}. Try fewer repeats.",
    }
    :nothing_played => Explanation {
      title: "No bar would be played",
      detail: "Every bar is under an ending that never comes up.",
      culprit: 0,
    }
  }
}

// A circuit starts where a jump lands, so its last bar has that jump.
fn explain_circuit(bars: [Bar], circuit: [Size]) -> Explanation {
  at = circuit[circuit.size - 1]
  jump = jump_at(bars, at)
  reason = if jump.goal == :fine {
    "no Fine stops it"
  } else if circuit.any(bar => bars[bar].has_to_coda) and circuit.any(bar => bars[bar].has_coda) {
    "its coda doesn't lead past the jump"
  } else {
    "no To Coda leads out"
  }

  Explanation {
    title: "The jump in {bar_text(bars, at)} would repeat forever",
    detail: "{jump.text()} goes back to {bar_text(bars, circuit[0])}, but {reason}, so it comes round to {bar_text(bars, at)} again.",
    culprit: at,
    circuit,
  }
}

fn jump_at(bars: [Bar], at: Size) -> Jump {
  bars[at].jump else panic("only a jump is blamed for this")
}

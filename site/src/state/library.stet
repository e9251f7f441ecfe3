// The piece that's open.
import ../rules/examples
import ../rules/performance { Performance, perform }
import ../rules/score { Bar }
import ../rules/unfold { Refusal }

pub type Outcome = playable(Performance) | refused(Refusal)

pub live score = examples.night_ferry
pub live bars = @score.bars
pub live outcome = outcome_of(@bars)
pub live performance = if @outcome is :playable(playable) { some(playable) } else { none }

fn outcome_of(written: [Bar]) -> Outcome {
  :playable(perform(written) catch refusal { return :refused(refusal) })
}

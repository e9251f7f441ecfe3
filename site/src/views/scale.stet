// Where things go along the played track, as percentages of its width.
import ../rules/performance { Performance }
import ../rules/score { Span }

pub fn left_of(performance: Performance, span: Span) -> F64 {
  percent(performance.played[span.first].start, performance.length())
}

pub fn width_of(performance: Performance, span: Span) -> F64 {
  percent(performance.length_of(span), performance.length())
}

pub fn percent(part: Int, whole: Int) -> F64 {
  (100_000.0 * F64(part) / F64(whole)).round() / 1000.0
}

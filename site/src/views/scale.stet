// Where things go along the played track. It's to scale in time, except that a short bar is widened
// if it would be hard to read or press.
import ../rules/cues { passage_from }
import ../rules/performance { Performance }
import ../rules/score { Span }

// These are in pixels. The track scrolls sideways if its bars would average less than the first.
const narrowest_bar = 28
const narrowest_pickup = 44
const narrowest_cut_bar = 24
const widest_letter = 14
const mark_border = 14
const digit_width = 8
const number_margin = 4
const word_before_number = 16

// `edges` has where each played bar starts, and then where the last ends. They're in microseconds,
// and are the bars' times unless one has been widened. `least_width` is in pixels.
pub data Scale { edges: List<Int>, least_width: Int }

// `room` is how many pixels there are for the track without scrolling.
pub fn scale_of(performance: Performance, room: Int) -> Scale {
  (played, length) = (performance.played, performance.length())
  numbers = number_widths(performance)
  narrowest = max(
    max(played.size, performance.bars.size) * narrowest_bar,
    width_for_numbers(performance, numbers),
  )
  needs = List.filled_by(played.size, at => pixels_needed(performance, at, narrowest, numbers[at]))

  // The whole piece's time is spread over at least this many pixels.
  spread = max(narrowest, room - needs.sum())
  var edges: List<Int> = [0], least_width = narrowest
  for at, bar in played {
    edges.push(edges[at] + max(bar.length, (needs[at] * length).ceil_div(spread)))
    least_width += max(needs[at] - bar.length * narrowest / length, 0)
  }

  Scale { edges, least_width }
}

// The room that's kept for each played bar's number, once any has been typed.
fn number_widths(performance: Performance) -> List<Int> {
  has_typed = performance.bars.any(bar => bar.number is not none)
  performance.played.map(bar => {
    if has_typed { "{bar.name.number}".size * digit_width + number_margin } else { 0 }
  })
}

// At this width, a whole bar has room for its number unless it's under half the average length.
fn width_for_numbers(performance: Performance, numbers: [Int]) -> Int {
  var width = 0
  for at, bar in performance.played {
    if performance.bars[bar.written].short is not none { continue }
    wanted = (numbers[at] * performance.length()).ceil_div(bar.length)
    width = max(width, min(wanted, 2 * numbers[at] * performance.played.size))
  }

  width
}

// A pickup also makes up whatever room its mark lacks before the next mark.
fn pixels_needed(performance: Performance, at: Size, narrowest: Int, number: Int) -> Int {
  bar = performance.bars[performance.played[at].written]
  if bar.short is none { return 0 }
  if not bar.is_pickup() { return max(narrowest_cut_bar, number) }
  least = max(narrowest_pickup, word_before_number + number)
  if bar.mark.is_empty() { return least }

  rest = performance.length_of(passage_from(performance, at)) - performance.played[at].length
  mark_width = bar.mark.char_count() * widest_letter + mark_border
  max(least, mark_width - rest * narrowest / performance.length())
}

fn Scale.length(self) -> Int { @edges[@edges.size - 1] }

// These are percentages of the track's width.
pub fn Scale.left_of(self, span: Span) -> F64 { percent(@edges[span.first], @length()) }
pub fn Scale.right_of(self, span: Span) -> F64 { percent(@edges[span.last + 1], @length()) }

pub fn Scale.width_of(self, span: Span) -> F64 {
  percent(@edges[span.last + 1] - @edges[span.first], @length())
}

pub fn Scale.partway_through(self, at: Size, fraction: F64) -> F64 {
  100.0 * (F64(@edges[at]) + fraction * F64(@edges[at + 1] - @edges[at])) / F64(@length())
}

// The played bar at this fraction of the track's width, or else the nearest.
pub fn Scale.bar_at(self, fraction: F64) -> Size {
  place = (fraction * F64(@length())).to_int_clamped(0, @length() - 1)
  @edges.find_last_where(edge => edge <= place) else 0
}

pub fn percent(part: Int, whole: Int) -> F64 {
  (100_000.0 * F64(part) / F64(whole)).round() / 1000.0
}

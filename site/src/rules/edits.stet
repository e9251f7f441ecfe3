// Changes to a score that touch more than one bar.
import ./pulse { glide_start, meter_at, tempo_at }
import ./score { Bar, EndingNumber, Mark, Score, Span, Target, find_target, max_bars }

pub fn has_room(score: Score, more: Int) -> Bool { score.bars.size + more <= max_bars }

// New bars carry on from the bar before them. At the very start, they match the bar after them.
pub fn insert_bars(edit score: Score, at: Size, count: Size) {
  require count >= 1 and at <= score.bars.size and has_room(score, count)

  was = copy score.bars
  is_inside_ending = 0 < at < was.size and was[at - 1].is_ending() and was[at].is_ending()
  blank = if is_inside_ending { Bar { ending: was[at].ending } } else { Bar {} }
  var bars = was[..at].list() + List.filled(count, blank) + was[at..].list()
  if at == 0 {
    bars[0].meter = bars[count].meter.take()
    bars[0].tempo = bars[count].tempo.take()
  }

  score.bars = bars
}

// The bars that are left keep their meters and tempos.
pub fn delete_bars(edit score: Score, span: Span) {
  require span.last < score.bars.size and span.count() < score.bars.size

  var bars = score.bars
  bars.remove_range(span.first, span.last + 1)
  if span.first < bars.size {
    restate_pulse(edit bars, span.first, score.bars, span.last + 1)
    if ends_a_glide(score.bars, span) {
      bars[span.first].tempo = tempo_at(score.bars, span.last + 1)
    }
  }

  score.bars = bars
}

// These bars have the tempo that stops an earlier rit. or accel., which would run on without it.
fn ends_a_glide(bars: [Bar], span: Span) -> Bool {
  span.first > 0
    and glide_start(bars, span.first - 1) is not none
    and bars[span.first..span.last + 1].any(bar => bar.tempo is not none)
}

// The copy has the same meters, tempos and repeats, but no marks or jumps, which name one place.
pub fn duplicate_bars(edit score: Score, span: Span) {
  require span.last < score.bars.size and has_room(score, span.count())

  end = span.last + 1
  copies = score.bars[span.first..end].map(without_landmarks)
  var bars = score.bars[..end].list() + copies + score.bars[end..].list()
  restate_pulse(edit bars, end, score.bars, span.first)
  score.bars = bars
}

fn without_landmarks(bar: Bar) -> Bar {
  Bar {
    ..bar,
    mark: "",
    has_segno: false,
    has_coda: false,
    has_fine: false,
    has_to_coda: false,
    jump: none,
  }
}

// Writes on a bar whatever it needs to have the meter and tempo that `original[from]` has.
fn restate_pulse(edit bars: List<Bar>, at: Size, original: [Bar], from: Size) {
  (meter, tempo) = (meter_at(original, from), tempo_at(original, from))
  if meter_at(bars, at) != meter { bars[at].meter = meter }
  if tempo_at(bars, at) != tempo { bars[at].tempo = tempo }
}

// Jumps to this mark follow it to its new name.
pub fn set_mark(edit score: Score, at: Size, name: Mark) {
  target = Target.mark(score.bars[at].mark)
  for from in at..score.bars.size {
    if name.is_empty() or find_target(score.bars, from, target) != at { break }
    if edit score.bars[from].jump is some(jump) and jump.target == target {
      jump.target = :mark(name)
    }
  }

  score.bars[at].mark = name
}

pub fn has_ending(bars: [Bar], span: Span, number: EndingNumber) -> Bool {
  bars[span.first..span.last + 1].all(bar => bar.ending.has(number))
}

// Puts all of the bars under this ending, or takes them out if they're all under it already.
pub fn toggle_ending(edit score: Score, span: Span, number: EndingNumber) {
  is_adding = not has_ending(score.bars, span, number)
  for at in span.first..=span.last {
    edit ending = score.bars[at].ending
    ending.retain(other => other != number)
    if is_adding { ending.push(number) }
    ending.sort()
  }
}

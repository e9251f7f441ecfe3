import ./meter { Meter }
import ./names { modeled_labels }
import ./pulse { pulse_at }
import ./score { GlideSign }
import ./shorthand { score_of }
import ./tangles { renumbered, tangle, uneven_bars }
import ./tempo { Tempo }

fn pulses(bars: [Bar]) -> List<(Meter, Tempo)> {
  List.filled_by(bars.size, at => (meter_at(bars, at), tempo_at(bars, at)))
}

fn span_in(score: Score, one: u8, other: u8) -> Span {
  Span.between(Int(one) % score.bars.size, Int(other) % score.bars.size)
}

fn lengths(bars: [Bar]) -> List<Int> {
  List.filled_by(bars.size, at => pulse_at(bars, at).bar_length())
}

// Some glide has bars both inside and outside the span.
fn splits_a_glide(bars: [Bar], span: Span) -> Bool {
  for at in span.first..=span.last {
    glide = glide_span(bars, at) else continue
    if not (span.has(glide.first) and span.has(glide.last)) { return true }
  }

  false
}

// Drawn bars seldom have whole glides or fit their meters, so this leaves out the signs that no
// score can have. Typed numbers are tried by the last test here, since they can refuse any edit.
fn score_from(drawn: [Bar]) -> Score {
  var bars = if drawn.is_empty() { [Bar {}] } else { drawn[..min(drawn.size, max_bars)].list() }
  for at in 0..bars.size {
    bars[at].number = none
    if not has_whole_glides(bars[..at + 1]) { bars[at].glide = none }
    meter = meter_at(bars, at)
    if not bars[at].fits(meter) { bars[at].fermata = none }
    if not bars[at].fits(meter) { bars[at].short = none }
  }

  Score { title: "", bars }
}

test "deleting bars changes no other bar's meter or tempo" (drawn: List<Bar>, one: u8, other: u8) {
  score = score_from(drawn)
  span = span_in(score, one, other)
  if span.count() == score.bars.size { return }
  var edited = copy score, expected = pulses(score.bars)
  delete_bars(edit edited, span)
  expected.remove_range(span.first, span.last + 1)
  expect pulses(edited.bars) == expected
}

test "a copy has the meters, tempos and length of its original" (
  drawn: List<Bar>,
  seed: u64,
  one: u8,
  other: u8,
) {
  for score in [score_from(drawn), score_of(tangle(seed)), score_from(uneven_bars(seed))] {
    span = span_in(score, one, other)
    if not has_room(score, span.count()) { continue }
    var edited = copy score
    if splits_a_glide(score.bars, span) {
      expect duplicate_bars(edit edited, span) fails :splits(_)
      expect edited == score
      continue
    }

    duplicate_bars(edit edited, span)
    (before, lasted) = (pulses(score.bars), lengths(score.bars))
    expect pulses(edited.bars) == before[..span.last + 1].list() + before[span.first..].list()
    expect lengths(edited.bars) == lasted[..span.last + 1].list() + lasted[span.first..].list()
  }
}

test "bars join a glide only between two of its own" {
  var score = score_of("quarter=90 to=60, ~, to=70")
  for at in reverse 0..=3 { insert_bars(edit score, at, 1) }
  expect score == score_of("quarter=90, to=60, ~, ~, -, to=70, -")
}

test "a glide that loses bars keeps its goal and its marking, and never joins its neighbor" {
  (first, last, expected) = each(
    (0, 0, "quarter=90 to=60, half=50 to=70, ~, ~"),
    (1, 2, "quarter=90 to=60, half=50 to=70, ~"),
    (2, 4, "quarter=90 to=60, ~"),
    (3, 3, "quarter=90 to=60, ~, half=50 to=70, ~"),
  )
  var score = score_of("quarter=90 to=60, ~, half=50 to=70, ~, ~")
  delete_bars(edit score, Span { first, last })
  expect score == score_of(expected)
}

test "a copy keeps its repeats, but not its marks or jumps" {
  var score = score_of("[A] segno |:, fine :| DS")
  duplicate_bars(edit score, Span { first: 0, last: 1 })
  expect score == score_of("[A] segno |:, fine :| DS, |:, :|")
}

test "added bars are whole and have no fermata, and a copy has its original's" {
  var score = score_of("3/4 pickup:1/4 hold:3+1, cut:2/4 hold:1+8")
  duplicate_bars(edit score, Span { first: 1, last: 1 })
  for at in [2, 1, 0] { insert_bars(edit score, at, 1) }
  expect score == score_of("3/4, pickup:1/4 hold:3+1, -, cut:2/4 hold:1+8, -, cut:2/4 hold:1+8")
}

test "bars that are added at the start take over the opening meter and tempo" {
  var score = score_of("[A] 3/4 half=50")
  insert_bars(edit score, 0, 2)
  expect score == score_of("3/4 half=50, -, [A]")
}

test "a bar that's added inside an ending is part of it" {
  var score = score_of("-, 1., 1. :|, 2.")
  insert_bars(edit score, 4, 1)
  insert_bars(edit score, 2, 1)
  expect score == score_of("-, 1., 1., 1. :|, 2., -")
}

test "a bar that's added between two endings doesn't split the repeat" {
  var score = score_of("-, 1. :|, 2.")
  insert_bars(edit score, 2, 1)
  expect score == score_of("-, 1. :|, 2., 2.")
}

test "renaming a mark takes along the jumps that land on it, and no others" {
  var score = score_of("[A], back-to-A, DC, [A], back-to-A")
  set_mark(edit score, 0, "Verse")
  expect score == score_of("[Verse], back-to-Verse, DC, [A], back-to-A")
}

test "a mark may share its name, unless a jump would then go to the wrong one" {
  var score = score_of("[A], [B], back-to-A, [C]")
  expect set_mark(edit score, 0, "B") fails MovesJump { bar: 2, mark: "B" }
  expect set_mark(edit score, 1, "A") fails MovesJump { bar: 2, mark: "A" }
  set_mark(edit score, 0, "C")
  expect score == score_of("[C], [B], back-to-C, [C]")
}

test "an ending is added to all of the bars before it's taken from any" {
  var score = score_of("2., 1.")
  toggle_ending(edit score, Span { first: 0, last: 1 }, 1)
  expect score == score_of("1. 2., 1.")
  toggle_ending(edit score, Span { first: 0, last: 1 }, 1)
  expect score == score_of("2., -")
}

test "deleting the tempo after a rit. doesn't let it run on into later bars" {
  after = each("-", "to=60")
  var score = score_of("quarter=120, to=80, quarter=80, quarter=120, {after}, -, quarter=60")
  delete_bars(edit score, Span { first: 2, last: 3 })
  expect score == score_of("quarter=120, to=80, {after}, -, quarter=60")
}

test "deleting bars writes no tempo that isn't needed" {
  var score = score_of("quarter=120, quarter=80, quarter=120, to=60, ~, ~, quarter=60")
  delete_bars(edit score, Span { first: 4, last: 4 })
  delete_bars(edit score, Span { first: 1, last: 2 })
  expect score == score_of("quarter=120, to=60, ~, quarter=60")
}

// Each bar of a glide is given its goal, since any of them may become the first.
fn signs(bars: [Bar]) -> List<Bar> {
  List.filled_by(bars.size, at => {
    goal = pulse_at(bars, at).glide?.goal
    Bar { ..bars[at], meter: none, tempo: none, glide: goal.map(it => GlideSign.starts(it)) }
  })
}

fn signs_outside(bars: [Bar], first: Size, end: Size) -> List<Bar> {
  var others = signs(bars)
  others.remove_range(first, end)
  others
}

test "adding, deleting or copying bars leaves the other bars' signs alone" (
  seed: u64,
  one: u8,
  other: u8,
) {
  score = each(score_of(tangle(seed)), score_from(uneven_bars(seed)))
  span = span_in(score, one, other)
  (before, end, count) = (signs(score.bars), span.last + 1, span.count())
  var added = copy score, copied = copy score, deleted = copy score
  insert_bars(edit added, span.first, count)
  expect signs_outside(added.bars, span.first, end) == before
  if not splits_a_glide(score.bars, span) {
    duplicate_bars(edit copied, span)
    expect signs_outside(copied.bars, end, end + count) == before
  }

  if count == before.size { return }
  delete_bars(edit deleted, span)
  expect signs(deleted.bars) == before[..span.first].list() + before[end..].list()
}

test "a typed number stays with its own bar, and isn't copied" {
  var score = score_of("#57 3/4, -, #101, -")
  insert_bars(edit score, 0, 1)
  duplicate_bars(edit score, Span { first: 3, last: 3 })
  expect score == score_of("3/4, #57, -, #101, -, -")
  delete_bars(edit score, Span { first: 0, last: 1 })
  expect score == score_of("3/4, #101, -, -")
}

fn shares_a_name(bars: [Bar]) -> Bool { Set.of(modeled_labels(bars)).size < bars.size }

// `wanted` has the numbers and lengths that the edit should leave.
fn expect_numbering(score: Score, wanted: [Bar], change: fn(edit Score) fails SharedNumber) {
  var edited = copy score
  if shares_a_name(wanted) {
    expect change(edit edited) fails SharedNumber { .. }
    expect edited == score
  } else {
    change(edit edited)
    expect edited.bars.map(bar => (bar.number, bar.short))
      == wanted.map(bar => (bar.number, bar.short))
  }
}

test "an edit is refused just if two bars would share a name, and otherwise keeps typed numbers" (
  seed: u64,
  one: u8,
  other: u8,
) {
  bars = renumbered(uneven_bars(seed).map(bar => Bar { ..bar, glide: none, fermata: none }), seed)
  if shares_a_name(bars) { return }
  score = Score { title: "", bars }
  span = span_in(score, one, other)
  (at, end, count) = (span.first, span.last + 1, span.count())
  added = bars[..at].list() + List.filled(count, Bar {}) + bars[at..].list()
  expect_numbering(score, added, it => insert_bars(edit it, at, count))

  copies = bars[at..end].map(bar => Bar { short: bar.short })
  expect_numbering(score, bars[..end].list() + copies + bars[end..].list(), it => {
    duplicate_bars(edit it, span) catch GlideClash(_) { panic("there are no glides") }
  })

  if count < bars.size {
    expect_numbering(
      score,
      bars[..at].list() + bars[end..].list(),
      it => delete_bars(edit it, span),
    )
  }

  for bar in [
    Bar { ..bars[at], number: 1 + Int(other) % 30 },
    Bar { ..bars[at], number: none },
    Bar { ..bars[at], short: :pickup(1) },
    Bar { ..bars[at], short: none },
  ] {
    expect_numbering(score, with_bar(bars, at, bar), it => {
      set_bar(edit it, at, bar) catch Misfit(_) { panic("a sixteenth fits any of the meters") }
    })
  }
}

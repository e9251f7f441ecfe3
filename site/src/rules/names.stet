// What the bars are called. These are the numbers in the band's parts, which leave out pickups.
// They count on from the last one that was typed, or else from 1.
import ./score { Bar, Score, Span, max_typed_number }

// A pickup that has no number of its own is named for the bar written after it.
pub data BarName { number: Int, is_pickup: Bool }

pub fn is_numbered(bars: [Bar], at: Size) -> Bool {
  require at < bars.size

  not bars[at].is_pickup() or at + 1 == bars.size or bars[at + 1].is_pickup()
}

// How many of the bars before this position have a number.
spec fn count_numbered_spec(bars: [Bar], end: Size) -> Int {
  require end <= bars.size
  claim 0 <= result <= end

  if end == 0 {
    0
  } else {
    count_numbered_spec(bars, end - 1) + (if is_numbered(bars, end - 1) { 1 } else { 0 })
  }
}

pub fn count_numbered(bars: [Bar], end: Size) -> Int {
  require end <= bars.size
  claim result == count_numbered_spec(bars, end)

  var count = 0
  for at in 0..end {
    if is_numbered(bars, at) { count += 1 }
  }

  count
}

// The number of the last numbered bar before this position, or 0 if there's none. A number
// that's typed on an unnumbered pickup is set aside.
spec fn last_number_spec(bars: [Bar], end: Size) -> Int {
  require end <= bars.size
  claim 0 <= result <= max_typed_number + end

  if end == 0 {
    0
  } else if is_numbered(bars, end - 1) {
    bars[end - 1].number else (last_number_spec(bars, end - 1) + 1)
  } else {
    last_number_spec(bars, end - 1)
  }
}

fn last_number(bars: [Bar], end: Size) -> Int {
  require end <= bars.size
  claim result == last_number_spec(bars, end)

  var number = 0
  for at in 0..end {
    if is_numbered(bars, at) { number = bars[at].number else (number + 1) }
  }

  number
}

pub fn name_at(bars: [Bar], at: Size) -> BarName {
  require at < bars.size

  is_pickup = not is_numbered(bars, at)
  BarName { number: last_number(bars, if is_pickup { at + 2 } else { at + 1 }), is_pickup }
}

pub spec fn has_no_typed_number(bars: [Bar]) -> Bool {
  every bar in bars { bar.number is none }
}

spec fn has_number(bars: [Bar], at: Size, number: Int) -> Bool {
  at < bars.size and is_numbered(bars, at) and last_number_spec(bars, at + 1) == number
}

pub spec fn shares_number(bars: [Bar], number: Int) -> Bool {
  any later in 0..bars.size {
    has_number(bars, later, number) and any at in 0..later { has_number(bars, at, number) }
  }
}

// The first number that a bar has when an earlier one has it too.
pub fn find_shared_number(bars: [Bar]) -> Int? {
  claim if result is some(shared) { shares_number(bars, shared) }
  claim if result is none {
    every number: Int { not shares_number(bars, number) }
  }

  // So every piece that was saved before numbers could be typed still opens.
  claim if has_no_typed_number(bars) { result is none }

  var used = Set<Int>(), number = 0
  for at, bar in bars {
    invariant number == last_number_spec(bars, at)
    invariant every other in used {
      any i in 0..at { has_number(bars, i, other) }
    }

    invariant every i in 0..at {
      not is_numbered(bars, i) or used.has(last_number_spec(bars, i + 1))
    }

    invariant every later in 0..at {
      every i in 0..later {
        not is_numbered(bars, later) or not has_number(bars, i, last_number_spec(bars, later + 1))
      }
    }

    invariant if has_no_typed_number(bars) {
      every other in used { other <= number }
    }

    if not is_numbered(bars, at) { continue }
    number = bar.number else (number + 1)
    if used.has(number) { return number }
    used.add(number)
  }

  none
}

// A bar has the number that's typed on it, or else counts on from the last, starting at 1. A pickup
// that has none leads to the bar that it names.
pub proof fn follows_the_parts(bars: [Bar], at: Size) {
  require at < bars.size

  spec name = name_at(bars, at)
  spec leads_in = bars[at].short is some(:pickup(_))
    and at + 1 < bars.size
    and bars[at + 1].short is not some(:pickup(_))
  claim name.is_pickup == leads_in
  claim if leads_in {
    name_at(bars, at + 1) == BarName { number: name.number, is_pickup: false }
  }

  claim if not leads_in and bars[at].number is some(typed) { name.number == typed }

  // Up to one pickup stands between a bar and the one that it counts on from.
  claim if not leads_in and bars[at].number is none {
    behind = if at > 0 and name_at(bars, at - 1).is_pickup { 2 } else { 1 }
    name.number == (if at < behind { 1 } else { name_at(bars, at - behind).number + 1 })
  }
}

// With no typed number, the numbers run up from 1 without a gap.
pub proof fn counts_from_one(bars: [Bar], at: Size) {
  require at < bars.size and has_no_typed_number(bars)
  claim name_at(bars, at).number == count_numbered_spec(bars, at) + 1

  if at > 0 { counts_from_one(bars, at - 1) }
}

pub proof fn no_two_share_a_name(score: Score, at: Size, later: Size) {
  require at < later < score.bars.size
  claim name_at(score.bars, at) != name_at(score.bars, later)
  claim name_at(score.bars, at).label() != name_at(score.bars, later).label()

  prove not shares_number(score.bars, name_at(score.bars, at).number)
}

// A pickup has the number of the bar that it leads to.
fn BarName.counts_on_from(self, before: BarName) -> Bool {
  @number == (if before.is_pickup { before.number } else { before.number + 1 })
}

// Gathers bars that follow each other both on the page and in their numbers, so that the two ends
// of a range name all of its bars and no other.
pub fn ranges_of(bars: [Bar], listed: [Size]) -> List<Span> {
  names = List.filled_by(bars.size, at => name_at(bars, at))
  var ranges = List<Span>()
  for at in listed {
    if ranges.last() is some(range)
        and range.last + 1 == at
        and names[at].counts_on_from(names[at - 1]) {
      ranges[ranges.size - 1] = Span { first: range.first, last: at }
    } else {
      ranges.push(Span { first: at, last: at })
    }
  }

  ranges
}

// These are for a column of bars, a sentence and a heading.
pub fn BarName.label(self) -> Text {
  if @is_pickup { "pickup to {@number}" } else { "{@number}" }
}

pub fn BarName.text(self) -> Text {
  if @is_pickup { "the {@label()}" } else { "bar {@number}" }
}

pub fn BarName.title(self) -> Text {
  if @is_pickup { "Pickup to {@number}" } else { "Bar {@number}" }
}

pub fn bar_text(bars: [Bar], at: Size) -> Text { name_at(bars, at).text() }

pub fn span_title(bars: [Bar], span: Span) -> Text {
  (first, last) = (name_at(bars, span.first), name_at(bars, span.last))
  if first == last {
    first.title()
  } else if first.is_pickup or last.is_pickup or last.number < first.number {
    "{first.title()} through {last.text()}"
  } else {
    "Bars {first.number}–{last.number}"
  }
}

pub fn span_text(bars: [Bar], span: Span) -> Text {
  words = span_title(bars, span).lower_ascii()
  if is_numbered(bars, span.first) { words } else { "the {words}" }
}

// The bar that has this label.
pub fn find_bar(bars: [Bar], label: Str) -> Size? {
  for at in 0..bars.size {
    if name_at(bars, at).label() == label { return at }
  }

  none
}

// What the bars are called. These are the numbers in the band's parts, which leave out pickups.
// They count on from the last one that was typed, or else from 1.
import ./score { Bar, Span }

// A pickup that has no number of its own is named for the bar written after it.
pub data BarName { number: Int, is_pickup: Bool }

pub fn is_numbered(bars: [Bar], at: Size) -> Bool {
  require at < bars.size

  not bars[at].is_pickup() or at + 1 == bars.size or bars[at + 1].is_pickup()
}

spec fn numbered(bars: [Bar], end: Size) -> Int {
  require end <= bars.size
  claim 0 <= result <= end

  if end == 0 {
    0
  } else {
    numbered(bars, end - 1) + (if is_numbered(bars, end - 1) { 1 } else { 0 })
  }
}

pub fn numbered_before(bars: [Bar], end: Size) -> Int {
  require end <= bars.size
  claim result == numbered(bars, end)

  var count = 0
  for at in 0..end {
    if is_numbered(bars, at) { count += 1 }
  }

  count
}

// The number of the last numbered bar before this position, or 0 if there's none. A number
// that's typed on an unnumbered pickup is set aside.
fn number_before(bars: [Bar], end: Size) -> Int {
  require end <= bars.size

  var number = 0
  for at in 0..end {
    if is_numbered(bars, at) { number = bars[at].number else (number + 1) }
  }

  number
}

pub fn name_at(bars: [Bar], at: Size) -> BarName {
  require at < bars.size

  is_pickup = not is_numbered(bars, at)
  BarName { number: number_before(bars, if is_pickup { at + 2 } else { at + 1 }), is_pickup }
}

// The first number that a bar has when an earlier one has it too.
pub fn find_shared_number(bars: [Bar]) -> Int? {
  // So every piece that was saved before numbers could be typed still opens.
  claim if every bar in bars { bar.number is none } { result is none }

  var used = Set<Int>(), number = 0
  for at, bar in bars {
    invariant if every it in bars { it.number is none } {
      every other in used { other <= number }
    }

    if not is_numbered(bars, at) { continue }
    number = bar.number else (number + 1)
    if used.has(number) { return number }
    used.add(number)
  }

  none
}

// The numbers run up from 1 without a gap, and a pickup that has none leads to the bar that it
// names.
pub proof fn follows_the_parts(bars: [Bar], at: Size, next: Size) {
  require next == at + 1 and next < bars.size
  claim name_at(bars, 0).number == 1 and not name_at(bars, bars.size - 1).is_pickup
  claim if bars[at].short is some(:pickup(_)) and bars[next].short is not some(:pickup(_)) {
    name_at(bars, at).is_pickup
      and name_at(bars, next) == BarName { number: name_at(bars, at).number, is_pickup: false }
  } else {
    not name_at(bars, at).is_pickup and name_at(bars, next).number == name_at(bars, at).number + 1
  }
}

pub proof fn no_two_share_a_name(bars: [Bar], at: Size, later: Size) {
  require at < later < bars.size
  claim name_at(bars, at) != name_at(bars, later)
  claim name_at(bars, at).label() != name_at(bars, later).label()
}

// These are for a column of bars, a sentence and a heading.
pub fn BarName.label(self) -> Text {
  if @is_pickup { "pickup to {@number}" } else { "{@number}" }
}

pub fn BarName.text(self) -> Text {
  if @is_pickup { "the {@label()}" } else { "bar {@number}" }
}

pub fn BarName.title(self) -> Text {
  if @is_pickup { "Pickup to {@number}" } else { "Bar {@number}" }
}

pub fn bar_text(bars: [Bar], at: Size) -> Text { name_at(bars, at).text() }

pub fn span_title(bars: [Bar], span: Span) -> Text {
  (first, last) = (name_at(bars, span.first), name_at(bars, span.last))
  if first == last {
    first.title()
  } else if first.is_pickup or last.is_pickup or last.number < first.number {
    "{first.title()} through {last.text()}"
  } else {
    "Bars {first.number}–{last.number}"
  }
}

pub fn span_text(bars: [Bar], span: Span) -> Text {
  words = span_title(bars, span).lower_ascii()
  if is_numbered(bars, span.first) { words } else { "the {words}" }
}

// The bar that has this label.
pub fn find_bar(bars: [Bar], label: Str) -> Size? {
  for at in 0..bars.size {
    if name_at(bars, at).label() == label { return at }
  }

  none
}

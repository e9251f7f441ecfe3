import ./shorthand { bars_of }
import ./tangles { renumbered, uneven_bars }

fn labels(written: Str) -> Text {
  bars = bars_of(written.replace("up", "pickup:1/4"))
  List.filled_by(bars.size, at => name_at(bars, at).label()).join(", ")
}

test "a pickup is named for the bar written after it" {
  expect labels("up, -, cut:3/4, up, cut:1/4") == "pickup to 1, 1, 2, pickup to 3, 3"
}

test "one that's last, or is followed by another, is numbered" {
  expect labels("up") == "1"
  expect labels("up, up, -, up, up") == "1, pickup to 2, 2, 3, 4"
}

test "some bars are named by their ends" {
  bars = bars_of("pickup:1/4, -, -, pickup:1/4, -")
  (first, last, title, text) = each(
    (0, 0, "Pickup to 1", "the pickup to 1"),
    (0, 1, "Pickup to 1 through bar 1", "the pickup to 1 through bar 1"),
    (1, 3, "Bar 1 through the pickup to 3", "bar 1 through the pickup to 3"),
    (1, 4, "Bars 1–3", "bars 1–3"),
    (4, 4, "Bar 3", "bar 3"),
  )
  span = Span { first, last }
  expect span_title(bars, span) == title and span_text(bars, span) == text
}

test "bars count on from a typed number, up to the next" {
  expect labels("-, -, #57, -, #101, -, #20") == "1, 2, 57, 58, 101, 102, 20"
  expect labels("#999, -") == "999, 1000"
}

test "a pickup is named for a typed number after it, and only a numbered one has its own" {
  expect labels("up, #33, -, up, #50") == "pickup to 33, 33, 34, pickup to 50, 50"
  expect labels("#7 up, up, -, #20 up") == "7, pickup to 8, 8, 20"
  expect labels("-, #57 up, -") == "1, pickup to 2, 2"
}

test "bars whose numbers go down aren't given as a range" {
  bars = bars_of("#60, #101, #7")
  expect span_text(bars, Span { first: 0, last: 1 }) == "bars 60–101"
  expect span_text(bars, Span { first: 1, last: 2 }) == "bar 101 through bar 7"
}

// A plain model, which looks back from each bar for a typed number, and counts the bars since.
pub fn modeled_labels(bars: [Bar]) -> List<Text> {
  counted = List.filled_by(bars.size, at => at).filter(at => {
    bars[at].short is not some(:pickup(_)) or at == bars.size - 1 or bars[at + 1].is_pickup()
  })

  var all = List<Text>()
  for i, at in counted {
    since = counted[..i + 1].find_last_where(it => bars[it].number is not none) else 0
    number = (bars[counted[since]].number else 1) + i - since
    if all.size < at { all.push("pickup to {number}") }
    all.push("{number}")
  }

  all
}

test "any bars are named as the model says, and a number is found just if two have it" (seed: u64) {
  bars = renumbered(uneven_bars(seed), seed)
  expected = modeled_labels(bars)
  expect List.filled_by(bars.size, at => name_at(bars, at).label()) == expected
  match find_shared_number(bars) {
    some(number) => expect expected.count(label => label == "{number}") > 1
    none => expect Set.of(expected).size == bars.size
  }
}

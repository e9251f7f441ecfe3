import ./shorthand { bars_of }

fn labels(written: Str) -> Text {
  bars = bars_of(written.replace("up", "pickup:1/4"))
  List.filled_by(bars.size, at => name_at(bars, at).label()).join(", ")
}

test "a pickup is named for the bar written after it" {
  expect labels("up, -, cut:3/4, up, cut:1/4") == "pickup to 1, 1, 2, pickup to 3, 3"
}

test "one that's last, or is followed by another, is numbered" {
  expect labels("up") == "1"
  expect labels("up, up, -, up, up") == "1, pickup to 2, 2, 3, 4"
}

test "some bars are named by their ends" {
  bars = bars_of("pickup:1/4, -, -, pickup:1/4, -")
  (first, last, title, text) = each(
    (0, 0, "Pickup to 1", "the pickup to 1"),
    (0, 1, "Pickup to 1 through bar 1", "the pickup to 1 through bar 1"),
    (1, 3, "Bar 1 through the pickup to 3", "bar 1 through the pickup to 3"),
    (1, 4, "Bars 1–3", "bars 1–3"),
    (4, 4, "Bar 3", "bar 3"),
  )
  span = Span { first, last }
  expect span_title(bars, span) == title and span_text(bars, span) == text
}

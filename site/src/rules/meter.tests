test "simple meters click on every note, and compound ones in threes" {
  expect Meter.parse("3/4") == Meter { beats: [1, 1, 1], note: 4 }
  expect Meter.parse("3/8") == Meter { beats: [1, 1, 1], note: 8 }
  expect Meter.parse("6/4") == Meter { beats: [1, 1, 1, 1, 1, 1], note: 4 }
  expect Meter.parse("6/8") == Meter { beats: [3, 3], note: 8 }
  expect Meter.parse(" 12 / 8 ") == Meter { beats: [3, 3, 3, 3], note: 8 }
}

test "uneven beats can be spelled out" {
  meter = Meter.parse("2+2+3/8") else panic("it's a meter")
  expect meter.text() == "2+2+3/8"
  expect (meter.sixteenths_before(2), meter.sixteenths_in(2), meter.sixteenths()) == (8, 6, 14)
}

test "what isn't a meter is refused" {
  expect Meter.parse(each("", "4", "/4", "0/4", "-3/4", "4/3", "33/4", "2+/8", "30+3/8", "4/4/4"))
    is none
}

test "a plain meter reads back as it was typed" {
  text = "{each(1..=32)}/{each(2, 4, 8, 16)}"
  expect Meter.parse(text)?.text() == text
}

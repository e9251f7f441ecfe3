test "simple meters click on every note, and compound ones in threes" {
  expect Meter.parse("3/4") == Meter { beats: [1, 1, 1], note: 4 }
  expect Meter.parse("3/8") == Meter { beats: [1, 1, 1], note: 8 }
  expect Meter.parse("6/4") == Meter { beats: [1, 1, 1, 1, 1, 1], note: 4 }
  expect Meter.parse("6/8") == Meter { beats: [3, 3], note: 8 }
  expect Meter.parse(" 12 / 8 ") == Meter { beats: [3, 3, 3, 3], note: 8 }
}

test "uneven beats can be spelled out" {
  meter = Meter.parse("2+2+3/8") else panic("it's a meter")
  expect meter.text() == "2+2+3/8"
  expect (meter.sixteenths_before(2), meter.sixteenths_in(2), meter.sixteenths()) == (8, 6, 14)
}

test "what isn't a meter is refused" {
  expect Meter.parse(each("", "4", "/4", "0/4", "-3/4", "4/3", "33/4", "2+/8", "30+3/8", "4/4/4"))
    is none
}

test "a plain meter reads back as it was typed" {
  text = "{each(1..=32)}/{each(2, 4, 8, 16)}"
  expect Meter.parse(text)?.text() == text
}

test "a length is any fraction that comes to whole sixteenths" {
  expect ["1/4", " 3 / 8 ", "1/16", "1/1", "2/32"].map(text => parse_length(text) else 0)
    == [4, 6, 1, 16, 1]
  expect parse_length(
    each("", "1", "/4", "0/4", "-1/4", "-1/-4", "1/0", "1/3", "3/32", "9223372036854775807/4")
  ) is none
}

test "a length is shown in its meter's notes where it can be, and reads back" {
  expect [4, 8, 6, 1].map(length => common_time.length_text(length))
    == ["1/4", "2/4", "3/8", "1/16"]
  (meter, sixteenths) = (Meter { beats: [1], note: each(2, 4, 8, 16) }, each(1..=20))
  expect parse_length(meter.length_text(sixteenths)) == sixteenths
}

import test_tabs { css, open_tab }

with test_tabs

test "the written track shows each bar's signs" {
  tab = open_tab("/")
  expect tab.texts(css(".bar")).join(" | ")
    == "Intro = 120 4 4 1 | 2 | A 3 | 4 | 5 | 6 | 1. 7 | 8 | 2. 9 | 10 To Coda | "
      + "B 2+2+3 8 11 | 12 | 13 | 3 4 14 | C = 60 6 8 15 | 16 | 17 | 18 D.S. al Coda | "
      + "D = 120 4 4 19 | 20 ×3 | 21 | 22 | rit. 23 | = 80 24"
  expect tab.name_of(css("#bar-3 .sign")) == "Segno"
  expect tab.name_of(css("#bar-19 .sign")) == "Coda"
  expect tab.name_of(css("#bar-3 .repeat")) == "Repeat starts"
  expect tab.name_of(css("#bar-8 .repeat")) == "Repeat ends"
  expect tab.name_of(css("#bar-15 .note")) == "dotted quarter note"
}

test "a bar has a slash for each beat, and a dot for each pass" {
  tab = open_tab("/")
  expect [2, 12, 16].map(bar => tab.count(css("#bar-{bar} .slash"))) == [4, 3, 2]
  expect [2, 3, 7, 9].map(bar => tab.count(css("#bar-{bar} [data-pass]"))) == [1, 3, 1, 2]
}

import ./shorthand { bars_of }

fn misfit_in(written: Str) -> Size? { find_misfit(bars_of(written)) }

test "a short bar has to be shorter than the meter that it's under" {
  kind = each("pickup", "cut")
  expect misfit_in("{kind}:15/16, 6/8, {kind}:5/8") is none
  expect misfit_in("{kind}:4/4") == 0
  expect misfit_in("{kind}:3/4, 6/8, {kind}:3/4, {kind}:9/4") == 2
}

test "a fermata has to be on a beat that starts in its bar" {
  (bar, beats) = each(
    ("3/4", "1 2 3"),
    ("pickup:1/4", "4"),
    ("pickup:3/8", "4"),
    ("cut:3/4", "1 2 3"),
    ("cut:5/16", "1 2"),
    ("6/8 pickup:1/8", ""),
  )
  expect [1, 2, 3, 4, 5]
      .filter(beat => misfit_in("{bar} hold:{beat}+1") is none)
      .map(beat => "{beat}")
      .join(" ")
    == beats
}

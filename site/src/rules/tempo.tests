test "a note's length depends on the note that the marking counts" {
  expect duration(4, 120, :quarter) == 500_000
  expect duration(6, 120, :quarter) == 750_000
  expect duration(6, 60, :dotted_quarter) == second
  expect duration(4, 60, :half) == 500_000
  expect duration(4, 60, :eighth) == 2 * second
}

test "a lower speed makes notes longer and the metronome's number smaller" {
  expect at_speed(second, 80) == 1_250_000
  expect bpm_at_speed(132, 70) == 92
  expect bpm_at_speed(132, 80) == 106
}

test "times are rounded to a tenth, which may carry into the minutes" {
  expect clock_text(0) == "0:00.0"
  expect clock_text(67_449_999) == "1:07.4"
  expect clock_text(59_950_000) == "1:00.0"
  expect clock_text(75 * minute) == "75:00.0"
}

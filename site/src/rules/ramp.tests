test "the last step is cut short, and the loop stays at its goal" {
  ramp = Ramp { start: 70, step: 12, goal: 100 }
  expect List.filled_by(5, lap => ramp.speed(lap)) == [70, 82, 94, 100, 100]
  expect ramp.top_lap() == 3
}

test "either end pushes the other" {
  expect Ramp {}.starting_at(110) == Ramp { start: 110, step: 5, goal: 110 }
  expect Ramp {}.rising_to(60) == Ramp { start: 60, step: 5, goal: 60 }
}

// How a loop speeds up. One time through a loop is a lap, and laps are counted from 0.
import ./tempo { Speed, full_speed }

pub const max_step = 50

pub type Step = Int where 0 <= it <= max_step, "A step is from 0% to 50%."

pub data Ramp { start: Speed = 70, step: Step = 5, goal: Speed = full_speed } where start <= goal

pub const steady = Ramp { start: full_speed, step: 0, goal: full_speed }

pub fn Ramp.speed(self, lap: Size) -> Speed { min(@start + @step * lap, @goal) }

// The first lap that's as fast as the loop will get.
pub fn Ramp.top_lap(self) -> Size {
  claim every lap: Size {
    if lap >= result { @speed(lap) == @speed(result) }
  }

  claim every lap in 0..result { @speed(lap) < @speed(result) }

  if @step == 0 { 0 } else { (@goal - @start).ceil_div(@step) }
}

// Moving one end past the other takes that one along.
pub fn Ramp.starting_at(self, start: Speed) -> Ramp {
  Ramp { start, step: @step, goal: max(@goal, start) }
}

pub fn Ramp.rising_to(self, goal: Speed) -> Ramp {
  Ramp { start: min(@start, goal), step: @step, goal }
}

pub proof fn rises_gently(ramp: Ramp, lap: Size, next_lap: Size) {
  require next_lap == lap + 1
  claim ramp.speed(0) == ramp.start
  claim if ramp.step > 0 and ramp.speed(lap) < ramp.goal { ramp.speed(next_lap) > ramp.speed(lap) }

  // Only the lap that reaches the goal may rise by less than a whole step.
  claim ramp.speed(next_lap) == ramp.goal or ramp.speed(next_lap) == ramp.speed(lap) + ramp.step

  // The band is never slowed down, hurried by more than a step, or pushed past the goal.
  claim 0 <= ramp.speed(next_lap) - ramp.speed(lap) <= ramp.step
  claim ramp.speed(lap) <= ramp.goal
}

// The steps of the notations in which each cell has its own suffix, and which one a value goes on.
// A step is named by its power of ten, so the bare one is 0 and thousands are 3.

import ./number { Number }

pub table Ladder | lowest: Int | top: Int {
  metric         | -30         | 30
  compact        | 0           | 12
}

// The highest step that a value's size reaches before it's rounded, or else the lowest.
pub fn Ladder.step_reached(self, value: Number) -> Int {
  if value.is_zero() { 0 } else { natural_scale(value.magnitude()).clamp(@lowest, @top) }
}

// The step that a value is written on. With one decimal, 999,950 is 1.0M and not 1000.0K.
pub fn Ladder.step(self, value: Number, decimals: Size) -> Int {
  claim result == @step_for(value, decimals)

  step = @step_reached(value)
  if step < @top and outgrows(value, step, decimals) { step + 3 } else { step }
}

pub fn Ladder.is_outgrown_by(self, value: Number, decimals: Size) -> Bool {
  outgrows(value, @top, decimals)
}

// Whether a value's size rounds to 1000 or more on a step.
fn outgrows(value: Number, step: Int, decimals: Size) -> Bool {
  claim result == rounds_to_thousands(value, step, decimals)

  if value.is_zero() { return false }
  whole_digits = value.magnitude() - step + 1
  whole_digits > 3 or whole_digits == 3 and value.gains_digit(step - decimals)
}

// The power of 1,000 that gives a value of this magnitude one to three digits before the point.
pub fn natural_scale(magnitude: Int) -> Int { magnitude - magnitude.floor_mod(3) }

// The claims are written in terms of these definitions, which never run.

pub spec fn Ladder.step_for(self, value: Number, decimals: Int) -> Int {
  claim @has_step(result)

  if value.digits.size == 0 { return 0 }
  reached = max(@lowest, min(3 * (value.end() - 1).floor_div(3), @top))
  if reached < @top and rounds_to_thousands(value, reached, decimals) {
    reached + 3
  } else {
    reached
  }
}

pub spec fn Ladder.has_step(self, power: Int) -> Bool {
  power % 3 == 0 and @lowest <= power <= @top
}

// Whether a value has more than three digits before the point, once it's rounded on a step.
pub spec fn rounds_to_thousands(value: Number, step: Int, decimals: Int) -> Bool {
  value.rounded_length(step - decimals) > decimals + 3
}

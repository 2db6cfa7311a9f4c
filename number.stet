// Exact decimal numbers, and rounding them. It all works on the digits themselves, so a value may
// have any number of them, and 1e1000000 costs no more than 1.

import decimal { Unbounded }

// The number `digits` × 10^`exponent`. The digits have no leading zero, so zero has none at all.
// They end in a zero only after rounding, where it's a digit to show.
pub type Number {
  pub readonly is_negative: Bool,
  pub readonly digits: Text,
  pub readonly exponent: Int,
}

pub fn Number.of(value: Unbounded) -> Number {
  text = "{value}"
  written = decimal.split(text) else panic("a decimal prints as a number")
  (digits, exponent) = written.significant()
  Number { is_negative: value.is_negative, digits, exponent }
}

pub fn Number.power_of_ten(exponent: Int, is_negative: Bool) -> Number {
  Number { is_negative, digits: "1", exponent }
}

pub fn Number.is_zero(self) -> Bool { @digits.is_empty() }

pub fn Number.sign(self) -> Int {
  if @is_negative { -1 } else { Int(not @is_zero()) }
}

// The power of ten that the first digit stands for: 2 for 345, and -2 for 0.01.
pub fn Number.magnitude(self) -> Int { @exponent + @digits.size - 1 }

pub fn Number.times_ten(self) -> Number { Number { ..self, exponent: @exponent + 1 } }

// This and `is_nearer_zero_than` are for numbers whose digits don't end in a zero.
pub fn Number.is_less_than(self, other: Number) -> Bool {
  if @is_negative != other.is_negative { return @is_negative }
  if @is_negative { other.is_nearer_zero_than(self) } else { @is_nearer_zero_than(other) }
}

pub fn Number.is_nearer_zero_than(self, other: Number) -> Bool {
  if @is_zero() or other.is_zero() { return not other.is_zero() }
  (@magnitude(), @digits[..]) < (other.magnitude(), other.digits[..])
}

// Rounds to the nearest multiple of 10^`place`, with ties going away from zero.
pub fn Number.round(self, place: Int) -> Number {
  kept = @digits.size + @exponent - place
  digits: Text = if @is_zero() or kept < 0 {
    ""
  } else if kept >= @digits.size {
    @digits + "0".repeat(kept - @digits.size)
  } else if @digits[kept] >= '5' {
    plus_one(@digits[..kept])
  } else {
    @digits[..kept]
  }

  Number { is_negative: @is_negative and not digits.is_empty(), digits, exponent: place }
}

fn plus_one(digits: Str) -> Text {
  at = digits.bytes.find_last_where(digit => digit != '9') else return "1" + "0".repeat(digits.size)

  var raised: Text = digits[..at]
  raised.push(digits[at] + 1)
  raised + "0".repeat(digits.size - at - 1)
}

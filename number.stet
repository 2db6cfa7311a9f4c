// Exact decimal numbers, and rounding them. It all works on the digits themselves, so a value may
// have any number of them, and 1e1000000 costs no more than 1.

part proofs/number

import decimal { Unbounded }

// The number `digits` × 10^`exponent`. The digits have no leading zero, so zero has none at all.
// They end in a zero only after rounding, where it's a digit to show.
pub type Number {
  pub readonly is_negative: Bool,
  pub readonly digits: Text,
  pub readonly exponent: Int,
}
  claim is_numeral(@digits)
  claim not @is_negative or @digits.size > 0

pub fn Number.of(value: Unbounded) -> Number {
  claim result.stands_for(value) and result.is_trimmed()

  text = "{value}"
  written = decimal.split(text) else panic("a decimal prints as a number")
  (digits, _) = written.significant()

  // The exponent isn't taken from the text, since `split` clamps a vast one.
  (before_point, after_point) = value.size()
  exponent = if after_point > 0 { -after_point } else { before_point - digits.size }
  Number.new(value.is_negative, digits, exponent)
}

fn Number.new(is_negative: Bool, take digits: Text, exponent: Int) -> Number {
  require digits.bytes.all(digit => '0' <= digit <= '9')
  require if digits.is_empty() { not is_negative } else { digits[0] != '0' }

  Number { is_negative, digits, exponent }
}

pub fn Number.power_of_ten(exponent: Int, is_negative: Bool) -> Number {
  Number { is_negative, digits: "1", exponent }
}

pub fn Number.is_zero(self) -> Bool { @digits.is_empty() }

pub fn Number.sign(self) -> Int {
  if @is_negative { -1 } else { Int(not @is_zero()) }
}

// The power of ten that the first digit stands for: 2 for 345, and -2 for 0.01.
pub fn Number.magnitude(self) -> Int { @exponent + @digits.size - 1 }

pub fn Number.times_ten(self) -> Number { Number { ..self, exponent: @exponent + 1 } }

// This and `is_nearer_zero_than` are for numbers whose digits don't end in a zero.
pub fn Number.is_less_than(self, other: Number) -> Bool {
  claim never panics
  claim result == @comes_before(other)

  if @is_negative != other.is_negative { return @is_negative }
  if @is_negative { other.is_nearer_zero_than(self) } else { @is_nearer_zero_than(other) }
}

pub fn Number.is_nearer_zero_than(self, other: Number) -> Bool {
  claim never panics
  claim result == @is_smaller_than(other)

  if @is_zero() or other.is_zero() { return not other.is_zero() }

  // A sort is only known to be in order if its comparison can't overflow.
  (i128(@exponent) + @digits.size, @digits[..])
    < (i128(other.exponent) + other.digits.size, other.digits[..])
}

// Rounds to the nearest multiple of 10^`place`, with ties going away from zero. This writes out
// every digit down to that place, so check first that the magnitude isn't far above it.
pub fn Number.round(self, place: Int) -> Number {
  claim result.exponent == place and rounds_to(self, result)
  claim result.digits.size == @rounded_length(place)

  kept = @digits.size + @exponent - place
  proof {
    if kept < @digits.size { dropping(@digits, kept) }
  }

  digits: Text = if @is_zero() or kept < 0 {
    ""
  } else if kept >= @digits.size {
    proof trailing_zeros(@digits, "0".repeat(kept - @digits.size))
    @digits + "0".repeat(kept - @digits.size)
  } else if @digits[kept] >= '5' {
    plus_one(@digits[..kept])
  } else {
    @digits[..kept]
  }

  Number { is_negative: @is_negative and not digits.is_empty(), digits, exponent: place }
}

// Whether rounding to a multiple of 10^`place` carries out of the first digit, as 99.7 does at 0.
pub fn Number.gains_digit(self, place: Int) -> Bool {
  claim result == adds_digit(@digits, @end() - place)

  kept = @digits.size + @exponent - place
  0 <= kept < @digits.size
    and @digits[kept] >= '5'
    and @digits.bytes[..kept].all(digit => digit == '9')
}

fn plus_one(digits: Str) -> Text {
  proved require is_numeral(digits)
  claim is_numeral(result) and value_of(result) == value_of(digits) + 1
  claim result.size == digits.size + Int(every digit in digits.bytes { digit == '9' })

  at = digits.bytes.find_last_where(digit => digit != '9') else return "1" + "0".repeat(digits.size)

  var raised: Text = digits[..at]
  raised.push(digits[at] + 1)
  proof {
    all_nines(digits.bytes[at + 1..])
    joining(digits.bytes[..at + 1], digits.bytes[at + 1..])
    prove value_of(raised) == value_of(digits.bytes[..at + 1]) + 1
    trailing_zeros(raised, "0".repeat(digits.size - at - 1))
  }

  raised + "0".repeat(digits.size - at - 1)
}

// The claims are written in terms of these definitions, which never run.

// Whether this is the caller's value, going by all that std lets us see of one: its sign, the
// digits that it prints, and how many places it has on each side of the point.
pub spec fn Number.stands_for(self, value: Unbounded) -> Bool {
  (before_point, after_point) = value.size()
  @is_negative == value.is_negative
    and after_point == max(-@exponent, 0)
    and (@exponent < 0 or before_point == @digits.size + @exponent)
    and decimal.split("{value}") is some(printed)
    and @digits == printed.digits().trim_chars("0")
}

pub spec fn Number.is_trimmed(self) -> Bool {
  @digits.size == 0 or @digits[@digits.size - 1] != '0'
}

// The place just above the first digit.
pub spec fn Number.end(self) -> Int { @exponent + @digits.size }

pub spec fn Number.is_smaller_than(self, other: Number) -> Bool { @is_smaller_by(0, other) }

// Whether this, times 10^`shift`, is nearer to zero than `other`, going by the digits.
pub spec fn Number.is_smaller_by(self, shift: Int, other: Number) -> Bool {
  if @digits.size == 0 or other.digits.size == 0 { return other.digits.size > 0 }
  if @end() + shift != other.end() { return @end() + shift < other.end() }
  @digits.bytes.less(other.digits)
}

pub spec fn Number.comes_before(self, other: Number) -> Bool {
  if @is_negative != other.is_negative { return @is_negative }
  if @is_negative { other.is_smaller_than(self) } else { @is_smaller_than(other) }
}

pub spec fn all_digits(text: [u8]) -> Bool {
  every byte in text { '0' <= byte <= '9' }
}

pub spec fn is_numeral(text: [u8]) -> Bool {
  all_digits(text) and (text.size == 0 or text[0] != '0')
}

pub spec fn value_of(digits: [u8]) -> Int { value_of_digits(digits, 10) }

// Whether rounding to the first `kept` digits carries out of them, as it does for 99|7.
pub spec fn adds_digit(digits: [u8], kept: Int) -> Bool {
  0 <= kept < digits.size and digits[kept] >= '5' and every at in 0..kept { digits[at] == '9' }
}

// How many digits there are after rounding to a multiple of 10^`place`.
pub spec fn Number.rounded_length(self, place: Int) -> Int {
  kept = @digits.size + @exponent - place
  if @digits.size == 0 or kept < 0 { 0 } else { kept + Int(adds_digit(@digits, kept)) }
}

// How many times 10^`exponent` the number is.
pub spec fn Number.count(self) -> Int {
  if @is_negative { -value_of(@digits) } else { value_of(@digits) }
}

// The distance from zero in units of 10^`unit`, which mustn't be coarser than the last digit.
pub spec fn Number.size_in(self, unit: Int) -> Int { value_of(@digits) * pow10(@exponent - unit) }

// Whether `rounded` is within half of its last digit of `value`, and farther from zero in a tie.
pub spec fn rounds_to(value: Number, rounded: Number) -> Bool {
  unit = min(value.exponent, rounded.exponent)
  step = pow10(rounded.exponent - unit)
  -step < 2 * (rounded.size_in(unit) - value.size_in(unit)) <= step
    and (rounded.digits.size == 0 or rounded.is_negative == value.is_negative)
}

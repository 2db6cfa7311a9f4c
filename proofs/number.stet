// Lemmas that connect strings of digits to the numbers that they spell.

part of number

proof fn joining(front: [u8], back: [u8]) {
  claim value_of(front + back) == value_of(front) * pow10(back.size) + value_of(back)

  if back.size > 0 { joining(front, back[..back.size - 1]) }
}

// The first digit says which tenth of the range a number is in.
proof fn first_digit_bounds(digits: [u8]) {
  require all_digits(digits), digits.size > 0
  claim (digits[0] - '0') * pow10(digits.size - 1) <= value_of(digits)
  claim value_of(digits) < (digits[0] - '0' + 1) * pow10(digits.size - 1)

  if digits.size > 1 { first_digit_bounds(digits[..digits.size - 1]) }
}

pub proof fn length_bounds(digits: [u8]) {
  require all_digits(digits)
  claim value_of(digits) < pow10(digits.size)
  claim if digits.size > 0 and digits[0] != '0' { pow10(digits.size - 1) <= value_of(digits) }

  if digits.size > 0 { length_bounds(digits[..digits.size - 1]) }
}

// A number whose first digit is at or above a place is at least 10 to that power.
pub proof fn reaches_place(value: Number, place: Int) {
  claim if value.digits.size > 0 and place < value.exponent + value.digits.size {
    pow10(place - value.exponent) <= value_of(value.digits)
  }

  length_bounds(value.digits)
}

proof fn all_zeros(digits: [u8]) {
  require every digit in digits { digit == '0' }
  claim value_of(digits) == 0

  if digits.size > 0 { all_zeros(digits[..digits.size - 1]) }
}

proof fn all_nines(digits: [u8]) {
  claim if every digit in digits { digit == '9' } { value_of(digits) + 1 == pow10(digits.size) }

  if digits.size > 0 { all_nines(digits[..digits.size - 1]) }
}

proof fn trailing_zeros(front: [u8], back: [u8]) {
  require every digit in back { digit == '0' }
  claim value_of(front + back) == value_of(front) * pow10(back.size)

  joining(front, back)
}

pub proof fn leading_zeros(front: [u8], back: [u8]) {
  require every digit in front { digit == '0' }
  claim value_of(front + back) == value_of(back)

  all_zeros(front)
}

// The first digit that's dropped says whether the dropped part is at least half a step.
proof fn dropping(digits: [u8], kept: Int) {
  require all_digits(digits), kept < digits.size

  spec step = pow10(digits.size - kept)
  claim if kept < 0 { 2 * value_of(digits) < step }
  claim if kept >= 0 {
    dropped = value_of(digits) - value_of(digits[..kept]) * step
    0 <= dropped < step and (digits[kept] >= '5') == (2 * dropped >= step)
  }

  if kept >= 0 {
    joining(digits[..kept], digits[kept..])
    first_digit_bounds(digits[kept..])
  }
}

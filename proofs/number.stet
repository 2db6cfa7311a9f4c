// Lemmas that connect strings of digits to the numbers that they spell.

part of number

proof fn joining(front: [u8], back: [u8]) {
  claim value_of(front + back) == value_of(front) * pow10(back.size) + value_of(back)

  if back.size > 0 { joining(front, back[..back.size - 1]) }
}

// The first digit says which tenth of the range a number is in.
proof fn first_digit_bounds(digits: [u8]) {
  require all_digits(digits), digits.size > 0
  claim (digits[0] - '0') * pow10(digits.size - 1) <= value_of(digits)
  claim value_of(digits) < (digits[0] - '0' + 1) * pow10(digits.size - 1)

  if digits.size > 1 { first_digit_bounds(digits[..digits.size - 1]) }
}

pub proof fn length_bounds(digits: [u8]) {
  require all_digits(digits)
  claim value_of(digits) < pow10(digits.size)
  claim if digits.size > 0 and digits[0] != '0' { pow10(digits.size - 1) <= value_of(digits) }

  if digits.size > 0 { length_bounds(digits[..digits.size - 1]) }
}

// A number whose first digit is at or above a place is at least 10 to that power.
pub proof fn reaches_place(value: Number, place: Int) {
  claim if value.digits.size > 0 and place < value.exponent + value.digits.size {
    pow10(place - value.exponent) <= value_of(value.digits)
  }

  length_bounds(value.digits)
}

pub proof fn size_bounds(value: Number, unit: Int) {
  require unit <= value.exponent

  spec length = value.exponent + value.digits.size - unit
  claim value.size_in(unit) < pow10(length)
  claim if value.digits.size > 0 {
    pow10(length - 1) <= value.size_in(unit)
  } else {
    value.size_in(unit) == 0
  }

  length_bounds(value.digits)
  pow10_of_sum(value.digits.size, value.exponent - unit)
}

proof fn all_zeros(digits: [u8]) {
  require every digit in digits { digit == '0' }
  claim value_of(digits) == 0

  if digits.size > 0 { all_zeros(digits[..digits.size - 1]) }
}

proof fn all_nines(digits: [u8]) {
  claim if every digit in digits { digit == '9' } { value_of(digits) + 1 == pow10(digits.size) }

  if digits.size > 0 { all_nines(digits[..digits.size - 1]) }
}

proof fn trailing_zeros(front: [u8], back: [u8]) {
  require every digit in back { digit == '0' }
  claim value_of(front + back) == value_of(front) * pow10(back.size)
}

pub proof fn leading_zeros(front: [u8], back: [u8]) {
  require every digit in front { digit == '0' }
  claim value_of(front + back) == value_of(back)

  all_zeros(front)
}

// The first digit that's dropped says whether the dropped part is at least half a step.
proof fn dropping(digits: [u8], kept: Int) {
  require all_digits(digits), kept < digits.size

  spec step = pow10(digits.size - kept)
  claim if kept < 0 { 2 * value_of(digits) < step }
  claim if kept >= 0 {
    dropped = value_of(digits) - value_of(digits[..kept]) * step
    0 <= dropped < step and (digits[kept] >= '5') == (2 * dropped >= step)
  }

  if kept >= 0 {
    joining(digits[..kept], digits[kept..])
    first_digit_bounds(digits[kept..])
  }
}

// What some digits are worth with zeros after them, to make `length` in all.
spec fn padded_value(digits: [u8], length: Int) -> Int {
  value_of(digits) * pow10(length - digits.size)
}

proof fn padded_parts(digits: [u8], length: Int) {
  require all_digits(digits), 0 < digits.size <= length

  spec rest = padded_value(digits[1..], length - 1)
  claim padded_value(digits, length) == (digits[0] - '0') * pow10(length - 1) + rest
  claim 0 <= rest < pow10(length - 1)

  joining(digits[..1], digits[1..])
  length_bounds(digits[1..])
  pow10_of_sum(digits.size - 1, length - digits.size)
}

// Digits that come first in the dictionary are worth less, unless the others only add zeros.
proof fn dictionary_order(a: [u8], b: [u8], length: Int) {
  require all_digits(a), all_digits(b), a.size <= length, b.size <= length
  require a.less(b), b.size > 0, b[b.size - 1] != '0'
  claim padded_value(a, length) < padded_value(b, length)

  if a.size > 0 {
    padded_parts(a, length)
    padded_parts(b, length)
    if a[0] == b[0] { dictionary_order(a[1..], b[1..], length - 1) } else { prove a[0] < b[0] }
  }
}

// Comparing first places and then digits is comparing sizes.
pub proof fn smaller_in_size(a: Number, b: Number, shift: Int) {
  require b.is_trimmed(), a.is_smaller_by(shift, b), shift >= 0

  spec unit = min(a.exponent, b.exponent)
  claim pow10(shift) * a.size_in(unit) < b.size_in(unit)

  (a_length, b_length) = (a.end() + shift - unit, b.end() - unit)
  size_bounds(a, unit)
  size_bounds(b, unit)
  if a.digits.size > 0 {
    pow10_of_sum(shift, a.exponent - unit)
    pow10_of_sum(shift, a.end() - unit)
    if a_length < b_length {
      pow10_grows(a_length, b_length - 1)
    } else {
      dictionary_order(a.digits, b.digits, a_length)
    }
  }
}

// A number that's no smaller has no fewer digits after rounding.
pub proof fn lengths_keep_order(near: Number, far: Number, place: Int) {
  require not far.is_smaller_than(near)
  claim near.rounded_length(place) <= far.rounded_length(place)

  kept = near.end() - place
  if near.end() == far.end() and adds_digit(near.digits, kept) {
    carry_spreads(near.digits, far.digits, kept)
  }
}

proof fn carry_spreads(near: [u8], far: [u8], kept: Int) {
  require all_digits(far), not far.less(near), adds_digit(near, kept)
  claim adds_digit(far, kept)

  if kept > 0 { carry_spreads(near[1..], far[1..], kept - 1) }
}

// `near` is no less than its run of nines and the digit that rounds them up, so nor is `far`.
pub proof fn larger_carries_too(near: Number, far: Number, kept: Int, unit: Int) {
  require unit <= near.exponent, unit <= far.exponent, near.size_in(unit) <= far.size_in(unit)
  require near.end() == far.end(), adds_digit(near.digits, kept)
  claim adds_digit(far.digits, kept)

  (front, back) = (near.digits.bytes[..kept + 1], near.digits.bytes[kept + 1..])
  length = near.end() - unit
  joining(front, back)
  pow10_of_sum(back.size, near.exponent - unit)
  prove padded_value(front, length) <= near.size_in(unit)
  if far.digits.bytes.less(front) {
    dictionary_order(far.digits, front, length)
  } else {
    carry_spreads(front, far.digits, kept)
  }
}

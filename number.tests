import ./helpers { exact, number_of }

fn spelled(number: Number) -> Text {
  "{if number.is_negative { "-" } else { "" }}{number.digits}e{number.exponent}"
}

fn rounded(text: Str, place: Int) -> Text { spelled(number_of(text).round(place)) }

test "a value keeps its sign and all of its digits" {
  expect spelled(number_of("-0012.3400")) == "-1234e-2"
  expect spelled(number_of("5000")) == "5e3"
  expect spelled(number_of("-0.00")) == "e0"
  expect spelled(number_of("1.5e-50")) == "15e-51"
  expect spelled(number_of("7".repeat(9000))) == "7".repeat(9000) + "e0"
}

test "a number spells the value that it came from" (whole: Int, fraction: u64, power: i16) {
  value = exact("{whole}.{fraction}e{each(power, power % 40)}")
  number = Number.of(value)
  sign = if number.is_negative { "-" } else { "" }
  expect exact("{sign}0{number.digits}e{number.exponent}") == value
}

test "a tie rounds away from zero, and anything less doesn't" {
  expect rounded("2.5", 0) == "3e0"
  expect rounded("-2.5", 0) == "-3e0"
  expect rounded("0.5", 0) == "1e0"
  expect rounded("2.4999999999999999999999999999999999999999999", 0) == "2e0"
}

test "rounding can add a digit" {
  expect rounded("999.95", -1) == "10000e-1"
  expect rounded("1299.5", 0) == "1300e0"
  expect number_of("999.95").gains_digit(-1)
  expect not number_of(each("999.94", "989.95", "999.9", "0.009", "0")).gains_digit(-1)
}

test "rounding never gives a negative zero" {
  expect rounded(each("-0.4", "-0.09", "-1e-1000000000000"), 0) == "e0"
}

type Dropped = Int where 0 <= it <= 18

test "rounding agrees with integer division" (whole: Int, dropped: Dropped) {
  quotient = i128(whole).div_round(10.pow(dropped), :half_up) else panic("the divisor isn't 0")
  digits = if quotient == 0 { "" } else { "{quotient}" }
  expect rounded("{whole}", dropped) == "{digits}e{dropped}"
}

test "numbers are ordered as std orders them" (a: i16, a_power: i8, b: i16, b_power: i8) {
  (left, right) = ("{a}e{a_power % 3}", "{b}e{b_power % 3}")
  expect number_of(left).is_less_than(number_of(right)) == (exact(left).compare(exact(right)) < 0)
}

test "an exponent at the end of std's range is kept exactly" {
  expect spelled(number_of("10e{1 << 56}")) == "1e{(1 << 56) + 1}"
  expect spelled(number_of("1.5e-{1 << 56}")) == "15e-{(1 << 56) + 1}"
}

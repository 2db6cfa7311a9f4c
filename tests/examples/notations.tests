// How prefixes and exponents are written. ladders.tests has `:metric` and `:compact`.

import /helpers { column, shown }

// One prefix or exponent for the whole column.

test "a prefix or an exponent is shared by every cell, and needs no note" {
  expect shown("1200000 34500000 400000", 6, [:prefix]) == "|  1.2M| 34.5M|  0.4M|"
  expect shown("1200000 34500000 400000", 6, [:exponent]) == "| 1.2e6|34.5e6| 0.4e6|"
  expect shown("0.0000125 0.00034 1e-12", 7, [:prefix]) == "|  12.5µ| 340.0µ|  <0.1µ|"
  expect shown("999500 12000", 4, [:prefix]) == "|1.0M|  ~0|"
}

test "a bound has the exponent that the numbers share" {
  expect shown("0.0000125 -0.00034 1e-12", 7, [:exponent]) == "|  13e-6|-340e-6|  <1e-6|"
}

test "each power of 1,000 has its prefix, as far as they go" {
  var letters = ""
  for power in -30..=30 by 3 { letters += column("1e{power}", 2, [:prefix]).cells[0].text }
  expect letters == "1q1r1y1z1a1f1p1n1µ1m 11k1M1G1T1P1E1Z1Y1R1Q"
  expect shown("1e33", 5, [:prefix]) == "|1000Q|"
  expect shown("1e-34", 7, [:prefix]) == "|0.0001q|"
  expect column("1e40", 7, [:prefix]) fails :too_narrow(7)
}

// Scientific notation.

test "scientific notation spans any range, with the points lined up" {
  values = "0.00412 12.5 0 56000 4200000000"
  expect shown(values, 7, [:scientific]) == "|4.12e-3|1.25e1 |0.00e0 |5.60e4 |4.20e9 |"
  expect column("1 1e-100", 5, [:scientific]) fails :too_narrow(5)
}

test "rounding that adds a digit raises the exponent, which may need more room" {
  expect shown("9996 -1234", 7, [:scientific]) == "| 1.00e4|-1.23e3|"
  expect shown("9.9996e9 1234", 7, [:scientific]) == "|1.00e10|1.23e3 |"
  expect shown("9.99996e-10 1234", 7, [:scientific]) == "|1.00e-9|1.23e3 |"
}

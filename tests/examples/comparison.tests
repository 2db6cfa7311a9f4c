// Which scale, decimals and notation win the comparison.

import narrow { Outlier }
import /helpers { column, exact, shown }

// The scale and the decimals.

test "values that fit are shown exactly, with no more decimals than they need" {
  expect shown("1.25 -2.5 300", 7, [:grouped]) == "|   1.25|  -2.50| 300.00|"
  expect shown("5000 12000", 7, [:grouped]) == "|  5,000| 12,000|"
}

test "values that don't fit are scaled, and the note says so" {
  expect shown("1234567 89012", 7, [:grouped]) == "|1.23457|0.08901|in millions"
  expect shown("234567 89012", 5, [:grouped]) == "|234.6| 89.0|in thousands"
  expect shown("1.2e9 3.4e9", 7, [:grouped]) == "|    1.2|    3.4|in billions"
  expect shown("0.0000123 0.0000456", 7, [:plain]) == "|   12.3|   45.6|in millionths"
}

test "a note isn't worth one more digit, unless that tells values apart" {
  expect shown("0.123456 0.5", 7, [:plain]) == "|0.12346|0.50000|"
  expect shown("0.123456 0.123459", 7, [:plain]) == "|123.456|123.459|in thousandths"
}

test "rounding that adds a digit costs a decimal, or moves to the next scale" {
  expect shown("99.94 12.34", 4, [:plain]) == "|99.9|12.3|"
  expect shown("99.96 12.34", 4, [:plain]) == "| 100|  12|"
  expect shown("999.4 500", 3, [:plain]) == "|999|500|"
  expect shown("999.5 500", 3, [:plain]) == "|1.0|0.5|in thousands"
}

test "precision isn't given up to exaggerate a tiny difference" {
  expect shown("1.4999999 1.5000001", 5, [:plain]) == "|1.500|1.500|"
}

// The notation.

test "the first notation wins, unless a later one preserves more differences" {
  expect shown("1234567 2234568", 7, [:grouped, :plain]) == "|1.23457|2.23457|in millions"
  expect shown("1234567 1234568", 7, [:grouped, :plain]) == "|1234567|1234568|"
}

test "scientific notation wins for spread values, and loses for close ones" {
  expect shown("0.001 0.002 1e9 2e9", 4, [:plain, :scientific]) == "|1e-3|2e-3|1e9 |2e9 |"
  expect shown("1001e6 1002e6", 4, [:scientific, :plain]) == "|1001|1002|in millions"
}

test "scientific notation wins over one that's listed first but would set a value apart" {
  expect shown("19.90 5.50 120 4294967295", 7, [:grouped, :scientific], min_decimals: 2)
    == "|1.990e1|5.500e0|1.200e2|4.295e9|"
}

test "a ladder competes with the other notations" {
  expect shown("950000 1250000 1310000", 7, [:compact, :grouped]) == "|950.00K|  1.25M|  1.31M|"
  expect shown("950000 1250000 1251000", 7, [:compact, :grouped])
    == "|  0.950|  1.250|  1.251|in millions"
}

test "of two ladders that do equally well, the first is used" {
  expect shown("1500 2500000000", 7, [:compact, :metric]) == "|   1.5K|   2.5B|"
  expect shown("1500 2500000000", 7, [:metric, :compact]) == "|   1.5k|   2.5G|"
}

// Sparse formats, which show fewer than a quarter of the nonzero rows as numbers.

test "a format has to show a quarter of the nonzero rows, and zeros count on neither side" {
  zeros = each(0, 20)
  rest = "0 ".repeat(zeros) + "1e9 2e9"
  expect shown("0.5 ".repeat(6) + rest, 7, [:grouped])
    == "|     <1".repeat(6) + "|      0".repeat(zeros) + "|      1|      2|in billions"
  expect shown("0.5 ".repeat(7) + rest, 7, [:grouped])
    == "|    0.5".repeat(7) + "|    0.0".repeat(zeros) + "|    >>>|    >>>|"
}

test "a few wild values don't blank out many rows that differ" {
  ratings = column("1 2 3 4 5 ".repeat(200) + "1e9 2e9 3e9 4e9 5e9 6e9 7e9", 7, [:plain])
  expect ratings.outliers.size == 7 and ratings.cells[0].text == "      1"
  expect shown("1 1 1 1e9", 3, [:plain]) == "|  1|  1|  1|>>>|"
}

test "a few wild values don't blank out many rows of one value" {
  prices = "9.99 ".repeat(200) + "2147483647 4294967295"
  expect shown(prices, 7, [:grouped]) == "|   9.99".repeat(200) + "|    >>>|    >>>|"
  expect column(prices, 7, [:grouped]).outliers == [
    Outlier { index: 200, value: exact("2147483647") },
    Outlier { index: 201, value: exact("4294967295") },
  ]
}

test "a few wild values don't blank out all but the largest ordinary value" {
  expect shown("1 ".repeat(200) + "9 2147483 4294967", 7, [:grouped])
    == "|      1".repeat(200) + "|      9|    >>>|    >>>|"
}

test "a sparse format is only used if those of every permitted notation are sparse" {
  values = "1e-40 ".repeat(9) + "5 6"
  expect shown(values, 7, [:prefix]) == "|     <1".repeat(9) + "|      5|      6|"
  expect shown(values, 7, [:prefix, :exponent]) == "|100e-42".repeat(9) + "|    >>>|    >>>|"
}

// The exception for a format that marks every ordinary value as too small.

test "large values aren't hidden for the sake of a small one that's repeated" {
  expect shown("0.5 0.5 0.5 0.5 1e9 2e9 3e9", 7, [:grouped])
    == "|     <1|     <1|     <1|     <1|      1|      2|      3|in billions"
  expect shown("5e-17 ".repeat(5) + "12.5 830 47 1e30", 5, [:plain])
    == "| <0.1| <0.1| <0.1| <0.1| <0.1| 12.5|830.0| 47.0|  >>>|"
}

test "a format that isn't sparse still has to make more pairs differ, to hide the ordinary values" {
  expect shown("5 5 1e9", 7, [:grouped]) == "|      5|      5|    >>>|"
}

test "a sparse format is no rival to one that hides the ordinary values" {
  // More pairs would differ with 9e-35 shown as 0.0001q, and all the others marked.
  expect shown("1e-35 ".repeat(7) + "9e-35 5 5 5", 7, [:prefix])
    == "|     <1".repeat(8) + "|      5|      5|      5|"
}

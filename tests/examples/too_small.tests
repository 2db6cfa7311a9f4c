// Values that are too small to show, and tiny columns, which have no others but zeros.

import /helpers { column, shown }

// Beside values that show as numbers.

test "a value that's too small is told apart from zero, and adds no decimals to the others" {
  expect shown("0 1e-9 -1e-9 2.5 7 8", 5, [:plain]) == "|  0.0| <0.1|>-0.1|  2.5|  7.0|  8.0|"
}

test "decimals make way for tiny values to differ by sign, unless they tell as many values apart" {
  expect shown("1234567 2500000 3500000 3 -2", 7, [:grouped])
    == "| 1.2346| 2.5000| 3.5000|<0.0001|     ~0|in millions"
  expect shown("11.1 11.2 11.3 1e-9 -1e-9", 4, [:plain]) == "|11.1|11.2|11.3|<0.1|  ~0|"
  expect shown("1.1 1.2 1.3 1e-9 -1e-9", 3, [:plain]) == "|1.1|1.2|1.3| ~0| ~0|"
}

test "~0 is told apart from a bound, so nothing is given up to show its sign" {
  expect shown("1100 1200 1300 45000 1e-9 -1e-9", 4, [:plain])
    == "| 1.1| 1.2| 1.3|45.0|<0.1|  ~0|in thousands"
  expect shown("1.5 2.5 3.5 1e-9 -1e-9", 4, [:plain]) == "| 1.5| 2.5| 3.5|<0.1|  ~0|"
}

test "a column isn't refused because most of its values are too small to show" {
  expect shown("1e-40 1e-40 5", 7, [:prefix]) == "|     <1|     <1|      5|"
  expect shown("0.2 0.2 50", 2, [:plain]) == "|<1|<1|50|"
}

// Tiny columns. min_decimals.tests has the decimals that they can get.

test "a ladder marks a column of tiny values, if it would otherwise be refused" {
  expect shown("0.000004 0.000002", 7, [:compact]) == "|     <1|     <1|"
  expect shown("0.000004 -0.000002 0", 7, [:compact]) == "|     <1|    >-1|      0|"
  expect shown("1e-40 0", 7, [:metric, :compact]) == "|    <1q|     0 |"
}

test "a tiny column is only marked in a ladder, where no format will do and its zeros fit" {
  expect column("1e-40 0", 7, [:prefix]) fails :too_narrow(7)
  expect shown("0.000004 0.000002", 7, [:compact, :grouped]) == "|      4|      2|in millionths"
  expect shown("0.00004 0.00002", 7, [:compact]) == "|0.00004|0.00002|"
  expect column("500", 2, [:compact]) fails :too_narrow(2)
  expect column("1e-40 0", 1, [:metric]) fails :too_narrow(1)
  expect shown("1e-40 0", 1, [:metric, :compact]) == "|~|0|"
  expect shown("1e-40", 1, [:metric]) == "|~|"
}

test "a column is only tiny if no value rounds to 1" {
  expect shown("-0.49 0.3", 2, [:compact]) == "|~0|<1|"
  expect shown("-0.5 0.3", 2, [:compact]) == "|-1|<1|"
}

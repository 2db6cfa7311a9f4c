// When a column gets `min_decimals`, and what that may not cost it.

import narrow { Notation, fit }
import /helpers { column, exact, shown }

// What it adds.

test "prices keep their cents, and the format says so" {
  expect shown("19.90 5.50 120", 7, [:grouped], min_decimals: 2) == "|  19.90|   5.50| 120.00|"
  format = column("19.90 5.50 120", 7, [:grouped], min_decimals: 2).format
  expect format.notation is :grouped and format.scale == 0 and format.decimals == 2
  expect shown("1250 -40.5 0", 10, [:grouped], min_decimals: 2)
    == "|  1,250.00|    -40.50|      0.00|"
  expect shown("0 0", 7, [:plain], min_decimals: 2) == "|   0.00|   0.00|"
}

test "a bound goes by the decimals that are shown" {
  expect shown("1 2 3 1e-8", 7, [:plain], min_decimals: 2) == "|   1.00|   2.00|   3.00|  <0.01|"
  expect shown("1 2 3 1e-8", 4, [:plain], min_decimals: 2) == "|1.00|2.00|3.00|  ~0|"
  expect shown("1e-40 1 2", 7, [:metric], min_decimals: 2) == "| <0.01q|  1.00 |  2.00 |"
}

test "a ladder gets min_decimals on every step" {
  expect shown("19.9 4500 2000000", 7, [:compact], min_decimals: 2) == "| 19.90 |  4.50K|  2.00M|"
  expect shown("0.25 3", 8, [:metric], min_decimals: 1) == "|  250.0m|    3.0 |"
}

test "a tiny column gets min_decimals like any other, up to the width less 2" {
  values = "0.000004 -0.000002 0"
  expect shown(values, 7, [:compact], min_decimals: 2) == "|  <0.01| >-0.01|   0.00|"
  expect shown(values, 7, [:compact], min_decimals: each(5, 6)) == "|     <1|    >-1|      0|"
  expect shown("1e-9", 7, [:compact], min_decimals: 5) == "|     ~0|"
  expect shown("1e-9", 7, [:compact], min_decimals: each(6, Int.max_value())) == "|     <1|"
  expect shown("1e-40 0", 7, [:metric], min_decimals: 5) == "|    <1q|     0 |"
  expect shown("-0.00004", 7, [:compact], min_decimals: 5) == "|    >-1|"
}

// The columns that it leaves alone.

test "a column that has enough decimals is as it would be without min_decimals" {
  prices = "19.90 5.50 120"
  min_decimals = each(0, 1)
  expect shown(prices, 7, [:grouped], min_decimals) == "|   19.9|    5.5|  120.0|"
  expect column(prices, 7, [:grouped], min_decimals)
    == fit(prices.words().map(exact), 7, [:grouped])
  expect shown("1.459 1.5 2", 7, [:plain], min_decimals: 2) == "|  1.459|  1.500|  2.000|"
}

test "only a column with a scale of 0 gets min_decimals" {
  expect shown("1.5 20", 7, [:prefix], min_decimals: 3) == "|  1.500| 20.000|"
  expect column("1.5 20", 7, [:prefix], min_decimals: 3).format.scale == 0
  expect shown("1500 20000", 7, [:prefix], min_decimals: 3) == "|   1.5k|  20.0k|"
  expect column("1500 20000", 7, [:prefix], min_decimals: 3).format.scale == 3
  expect shown("1200000 48500000", 7, [:grouped], min_decimals: 2) == "|    1.2|   48.5|in millions"
  expect shown("0.0000123 0.0000456", 7, [:plain], min_decimals: 2)
    == "|   12.3|   45.6|in millionths"
}

test "a column with exponents never gets min_decimals" {
  expect shown("1500 20000", 9, [:scientific], min_decimals: 2) == "|    1.5e3|    2.0e4|"
  expect shown("1.5 20", 9, [:exponent], min_decimals: 2) == "|    1.5e0|   20.0e0|"
}

test "README's dear item puts prices in thousands, unless the column is wider or plain" {
  prices = "19.99 5.49 120 1200"
  expect shown(prices, 7, [:grouped], min_decimals: 2)
    == "|0.01999|0.00549|0.12000|1.20000|in thousands"
  expect shown(prices, 8, [:grouped], min_decimals: 2) == "|   19.99|    5.49|  120.00|1,200.00|"
  expect shown(prices, 7, [:plain, :grouped], min_decimals: 2)
    == "|  19.99|   5.49| 120.00|1200.00|"
}

test "README's unrounded float gives prices more than their cents" {
  expect shown("19.90 5.50 120 0.30000000000000004", 12, [:grouped], min_decimals: 2)
    == "| 19.90000000|  5.50000000|120.00000000|  0.30000000|"
  expect shown("19.90 5.50 120 0.30", 12, [:grouped], min_decimals: 2)
    == "|       19.90|        5.50|      120.00|        0.30|"
}

// The room that it needs.

test "a column gets all of min_decimals, or stays as it is" {
  prices = "1000 2000 3500"
  expect shown(prices, 7, [:grouped], min_decimals: 2) == "|  1,000|  2,000|  3,500|"
  expect column(prices, 7, [:grouped], min_decimals: 2).format.decimals == 0
  expect shown(prices, 7, [:grouped], min_decimals: 1) == "|1,000.0|2,000.0|3,500.0|"
}

test "a column only gets min_decimals if its ordinary values have room for it" {
  expect shown("20 12000", 8, [:plain], min_decimals: 2) == "|   20.00|12000.00|"
  expect shown("20 12000", 7, [:plain], min_decimals: 2) == "|     20|  12000|"
  expect shown("20 12000", 7, [:grouped], min_decimals: 2) == "|     20| 12,000|"
  expect shown("0 0", 3, [:plain], min_decimals: 2) == "|  0|  0|"
  expect shown("0 0", 3, [:plain], min_decimals: 1) == "|0.0|0.0|"
  expect shown("1 -2", 7, [:plain], min_decimals: 4) == "| 1.0000|-2.0000|"
  expect shown("1 -2", 7, [:plain], min_decimals: each(5, Int.max_value())) == "|      1|     -2|"
}

test "an empty column has room for any min_decimals that a format can hold" {
  expect column("", 3, [:plain], min_decimals: 8).format.decimals == 8

  notation = each(Notation.all)
  expect column("", 3, [notation], min_decimals: Int.max_value()).cells.is_empty()
  expect column("", 3, [notation], min_decimals: Int.max_value()) == column("", 3, [notation])
}

test "min_decimals never crowds out a value that's on the ladder, or the only number" {
  expect shown("1 2 3 120e9", 6, [:compact], min_decimals: 1) == "|  1.0 |  2.0 |  3.0 |120.0B|"
  expect shown("1 2 3 120e9", 6, [:compact], min_decimals: 2) == "|    1 |    2 |    3 |  120B|"
  expect shown("1e-40 1e-40 50", 4, [:prefix], min_decimals: 1) == "|<0.1|<0.1|50.0|"
  expect shown("1e-40 1e-40 50", 4, [:prefix], min_decimals: 2) == "|  <1|  <1|  50|"
}

test "a value has to fit on the step that min_decimals puts it on" {
  expect shown("995 600 409 -999990 -999.997e12", 7, [:compact], min_decimals: 2)
    == "|   995 |   600 |   409 |    -1M| -1000T|"
  expect shown("995 600 409 -999990", 7, [:compact], min_decimals: each(0, 2))
    == "| 995.0 | 600.0 | 409.0 |  -1.0M|"
  expect shown("1 2 3 -999.999e12", 8, [:compact], min_decimals: each(0, 3))
    == "|    1.0 |    2.0 |    3.0 |-1000.0T|"
  expect shown("1.1 1.2 1.3 -999.96e12", 7, [:compact], min_decimals: 2)
    == "|   1.1 |   1.2 |   1.3 |    <<<|"
}

test "a value that was too small has to fit, if min_decimals makes it a number" {
  expect shown("2 -0.01", 4, [:compact], min_decimals: 1) == "| 2.0|  ~0|"
  expect shown("2 -0.01", 4, [:compact], min_decimals: 2) == "|   2| >-1|"
}

// What it may not hide.

test "min_decimals never sets apart a value that shows without it" {
  prices = "19.9 5.5 12 8 1250"
  expect shown(prices, 7, [:grouped], min_decimals: 2)
    == "|   19.9|    5.5|   12.0|    8.0|1,250.0|"
  expect column(prices, 7, [:grouped], min_decimals: 2).outliers.is_empty()
  expect shown(prices, 8, [:grouped], min_decimals: 2)
    == "|   19.90|    5.50|   12.00|    8.00|1,250.00|"

  // One far value, or several.
  expect shown("1 2 3 50000", 7, [:plain], min_decimals: 2) == "|      1|      2|      3|  50000|"
  expect column("1 2 3 50000", 7, [:plain], min_decimals: 2).outliers.is_empty()
  expect shown("1 2 3 50000 60000", 7, [:plain], min_decimals: 2)
    == "|      1|      2|      3|  50000|  60000|"
  expect shown("1.11 2.22 3.335 0.04 5000", 4, [:plain], min_decimals: each(0, 2))
    == "|   1|   2|   3|  <1|5000|"

  // Here that would also make the column sparse.
  expect shown("1e-40 ".repeat(5) + "5 500 500", 5, [:prefix], min_decimals: 2)
    == "|   <1".repeat(5) + "|    5|  500|  500|"
}

test "a value that's set apart anyway doesn't stand in the way of min_decimals" {
  expect shown("19.9 5.5 120 4294967295", 7, [:grouped], min_decimals: 2)
    == "|  19.90|   5.50| 120.00|    >>>|"
}

test "min_decimals doesn't make tiny values of both signs alike" {
  expect shown("1 2 3 1e-9 -1e-9", 4, [:plain], min_decimals: 1) == "| 1.0| 2.0| 3.0|<0.1|  ~0|"
  expect shown("1 2 3 1e-9 -1e-9", 4, [:plain], min_decimals: 2) == "|   1|   2|   3|  <1| >-1|"
}

test "min_decimals doesn't make two values alike that a format which was passed over tells apart" {
  // In thousands, these are <1, 1499, 1501 and >>>. With a decimal, two of them would be 1.5M.
  values = "1 ".repeat(5) + "1499000 1501000 2e15"
  expect shown(values, 5, [:plain, :compact], min_decimals: each(0..=2))
    == "|   1 ".repeat(5) + "|   1M|   2M|2000T|"
}

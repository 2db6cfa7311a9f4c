// Which values are set apart, and how they come back.

import narrow { Outlier }
import /helpers { column, exact, shown }

test "an outlier is set apart, and comes back exactly" {
  values = "12.5 4200000000.75 13.25 -9e15 830"
  expect shown(values, 7, [:grouped]) == "|  12.50|    >>>|  13.25|    <<<| 830.00|"
  expect column(values, 7, [:grouped]).outliers == [
    Outlier { index: 1, value: exact("4200000000.75") },
    Outlier { index: 3, value: exact("-9e15") },
  ]
}

test "README's sales have a note, a bound and an outlier" {
  sales = "1250000 1310000 48200000 40 9000000000000"
  expect shown(sales, 7, [:grouped, :prefix])
    == "|   1.25|   1.31|  48.20|  <0.01|    >>>|in millions"
}

test "marks shrink to fit a width of 2 or 1" {
  values = "1.1 2.2 3.3 500 -500"
  expect shown(values, 2, [:plain]) == "| 1| 2| 3|>>|<<|"
  expect column(values, 2, [:plain]).outliers
    == [Outlier { index: 3, value: exact("500") }, Outlier { index: 4, value: exact("-500") }]
  expect shown("1 2 3 500 0.01", 1, [:plain]) == "|1|2|3|>|~|"
}

// Which values may be set apart.

test "a value is only an outlier beyond ten times the median" {
  expect shown("1.01 1.02 1.03 10.3", 4, [:plain]) == "| 1.0| 1.0| 1.0|10.3|"
  expect shown("1.01 1.02 1.03 10.31", 4, [:plain]) == "|1.01|1.02|1.03| >>>|"
}

test "zeros don't make the other values outliers" {
  expect shown("0 0 0 0 2e9", 3, [:plain]) == "|  0|  0|  0|  0|  2|in billions"
}

// When it's worth doing.

test "a large value is only set apart if that tells more values apart" {
  expect shown("1.11 2.22 3.33 5000", 4, [:plain]) == "|   1|   2|   3|5000|"
  expect shown("1.11 1.22 1.33 5000", 4, [:plain]) == "|1.11|1.22|1.33| >>>|"
}

test "a value isn't set apart for a difference that one more decimal would hide" {
  expect shown("12 25 40 9999.949 9999.951", 7, [:grouped])
    == "|     12|     25|     40| 10,000| 10,000|"
  expect shown("1000 2000 3000 99949 99951", 4, [:plain])
    == "|   1|   2|   3| 100| 100|in thousands"
  expect shown("1 2 3 999.949 999.951", 6, [:grouped]) == "|  1.00|  2.00|  3.00|999.95|999.95|"
  expect shown("1.1 1.2 1.3 1.4 99.9 100", 4, [:plain]) == "| 1.1| 1.2| 1.3| 1.4|99.9| >>>|"
}

test "a large value is set apart if the others would only differ by an accident of rounding" {
  // With no decimals these would all differ, but 1.46 and 1.54 are both 1.5 with one.
  expect shown("1.46 1.54 3 5000", 4, [:plain]) == "|1.46|1.54|3.00| >>>|"
}

test "a decimal that swaps one outlier for another has to tell as many values apart" {
  // With two decimals 999.96 would fit, but -100.5 wouldn't, and would look like -5e9.
  values = "1.1 1.2 1.3 1.4 -100.5 -5e9 999.96"
  expect shown(values, 6, [:grouped], min_decimals: each(0, 2))
    == "|   1.1|   1.2|   1.3|   1.4|-100.5|   <<<|   >>>|"
}

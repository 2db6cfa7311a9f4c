// `:metric` and `:compact`, in which each cell has its own suffix.

import narrow { Outlier }
import /helpers { column, exact, shown }

// The step that a value goes on.

test "each cell has its own SI prefix, where no one scale holds the values" {
  sizes = "312 4096 18200 950000 1200000 48000000 2300000000 51000000000"
  expect shown(sizes, 7, [:prefix, :metric])
    == "|312.00 |  4.10k| 18.20k|950.00k|  1.20M| 48.00M|  2.30G| 51.00G|"
  format = column(sizes, 7, [:prefix, :metric]).format
  expect format.notation is :metric and format.scale == 0 and format.decimals == 2
  expect column(sizes, 3, [:metric]) fails :too_narrow(3)
}

test "README's column shows its largest value on either ladder" {
  values = "0.25 312 4096 18200 51000000000"
  expect shown(values, 7, [:prefix]) == "|    0.3|  312.0| 4096.0|18200.0|    >>>|"
  expect shown(values, 7, [:metric]) == "|250.00m|312.00 |  4.10k| 18.20k| 51.00G|"
  expect shown(values, 7, [:compact]) == "|  0.25 |312.00 |  4.10K| 18.20K| 51.00B|"
}

test "compact notation keeps fractions and their bounds on the bare step" {
  expect shown("0.001 -0.001 0 0.25 120 -4500 4100000000", 7, [:compact])
    == "| <0.01 |>-0.01 |  0.00 |  0.25 |120.00 | -4.50K|  4.10B|"
}

test "metric notation has steps for fractions, and its bounds are on the lowest" {
  expect shown("0.000042 0.25 0 3.5", 7, [:metric]) == "|  42.0µ| 250.0m|   0.0 |   3.5 |"
  expect shown("1e-40 1 2", 7, [:metric]) == "|    <1q|     1 |     2 |"
}

test "a value that rounds to 1000 is written as 1 on the next step" {
  expect shown("999940 999950 12 999.95", 6, [:compact]) == "|999.9K|  1.0M| 12.0 |  1.0K|"
}

// Only a value that's off the ladder may be set apart.

test "a value that's on the ladder has to fit, however large it is" {
  expect shown("1.5 2.5 3.5 4.5 18200 1200000", 4, [:compact]) == "|  2 |  3 |  4 |  5 | 18K|  1M|"
  expect column("1 2 3 4 120e9 1e12", 3, [each(:compact, :metric)]) fails :too_narrow(3)
}

test "a value that's off the ladder takes more digits, or is set apart" {
  values = "5 1200 3400000 2e15 1e30"
  expect shown(values, 7, [:compact]) == "|   5.0 |   1.2K|   3.4M|2000.0T|    >>>|"
  expect column(values, 7, [:compact]).outliers == [Outlier { index: 4, value: exact("1e30") }]
  expect column("1e30 2e30", 7, [:compact]) fails :too_narrow(7)
}

test "the metric ladder ends at Q" {
  expect shown("5 1200 2e33 1e40", 7, [:metric]) == "|   5.0 |   1.2k|2000.0Q|    >>>|"
}

// Room for the suffix.

test "room is only kept for a suffix if some value has one" {
  expect shown("5 120 999", 3, [:compact]) == "|  5|120|999|"
  expect column("5 120 1000", 3, [:compact]) fails :too_narrow(3)
}

test "rounding decides whether a value needs room for a suffix" {
  expect shown("5 999.6", 3, [:compact]) == "| 5 | 1K|"
  expect shown("5 999.6", 5, [:compact]) == "|  5.0|999.6|"
  expect shown("0.9996 120", 3, [:metric]) == "|  1|120|"
}

test "a mark with no bound stays at the right edge, and its value's step still counts" {
  expect shown("1e-9 1.5 2500", 4, [:compact]) == "|  ~0|1.5 |2.5K|"
  expect shown("1 2 1e1000000000000", 4, [:compact]) == "|  1 |  2 | >>>|"
  expect shown("1e-1000000000000 1 2", 2, [:metric]) == "|~0|1 |2 |"
}

import ./helpers { exact }

fn column(values: Str, width: Int, notations: [Notation], min_decimals: Decimals = 0) -> Column {
  fit(values.words().map(exact), width, notations, min_decimals)
}

// The cells between bars, and then the note.
fn shown(values: Str, width: Int, notations: [Notation], min_decimals: Decimals = 0) -> Text {
  fitted = column(values, width, notations, min_decimals)
  "|{fitted.cells.map(cell => cell.text).join("|")}|{fitted.note else ""}"
}

test "values that fit are shown exactly, with no more decimals than they need" {
  expect shown("1.25 -2.5 300", 7, [:grouped]) == "|   1.25|  -2.50| 300.00|"
  expect shown("5000 12000", 7, [:grouped]) == "|  5,000| 12,000|"
}

test "values that don't fit are scaled, and the note says so" {
  expect shown("1234567 89012", 7, [:grouped]) == "|1.23457|0.08901|in millions"
  expect shown("234567 89012", 5, [:grouped]) == "|234.6| 89.0|in thousands"
  expect shown("1.2e9 3.4e9", 7, [:grouped]) == "|    1.2|    3.4|in billions"
  expect shown("0.0000123 0.0000456", 7, [:plain]) == "|   12.3|   45.6|in millionths"
}

test "a note isn't worth one more digit, unless that tells values apart" {
  expect shown("0.123456 0.5", 7, [:plain]) == "|0.12346|0.50000|"
  expect shown("0.123456 0.123459", 7, [:plain]) == "|123.456|123.459|in thousandths"
}

test "the first notation wins, unless a later one preserves more differences" {
  expect shown("1234567 2234568", 7, [:grouped, :plain]) == "|1.23457|2.23457|in millions"
  expect shown("1234567 1234568", 7, [:grouped, :plain]) == "|1234567|1234568|"
}

test "a notation may be listed more than once" {
  notations: List<Notation> = [:prefix, :prefix]
  expect shown("1200 3400", 4, notations + Notation.all) == "|1.2k|3.4k|"
}

test "rounding that adds a digit costs a decimal, or moves to the next scale" {
  expect shown("99.94 12.34", 4, [:plain]) == "|99.9|12.3|"
  expect shown("99.96 12.34", 4, [:plain]) == "| 100|  12|"
  expect shown("999.4 500", 3, [:plain]) == "|999|500|"
  expect shown("999.5 500", 3, [:plain]) == "|1.0|0.5|in thousands"
}

test "precision isn't given up to exaggerate a tiny difference" {
  expect shown("1.4999999 1.5000001", 5, [:plain]) == "|1.500|1.500|"
}

test "a tiny value is told apart from zero, and adds no decimals to the others" {
  expect shown("0 1e-9 -1e-9 2.5 7 8", 5, [:plain]) == "|  0.0| <0.1|>-0.1|  2.5|  7.0|  8.0|"
}

test "decimals make way for tiny values to differ by sign, unless they tell as many values apart" {
  expect shown("1234567 2500000 3500000 3 -2", 7, [:grouped])
    == "| 1.2346| 2.5000| 3.5000|<0.0001|     ~0|in millions"
  expect shown("11.1 11.2 11.3 1e-9 -1e-9", 4, [:plain]) == "|11.1|11.2|11.3|<0.1|  ~0|"
  expect shown("1.1 1.2 1.3 1e-9 -1e-9", 3, [:plain]) == "|1.1|1.2|1.3| ~0| ~0|"
}

test "~0 is told apart from a bound, so nothing is given up to show its sign" {
  expect shown("1100 1200 1300 45000 1e-9 -1e-9", 4, [:plain])
    == "| 1.1| 1.2| 1.3|45.0|<0.1|  ~0|in thousands"
  expect shown("1.5 2.5 3.5 1e-9 -1e-9", 4, [:plain]) == "| 1.5| 2.5| 3.5|<0.1|  ~0|"
}

test "a column may be empty, or all zeros" {
  expect column("", 7, [each(Notation.all)]).cells.is_empty()
  expect shown("0 -0.00", 1, [:grouped]) == "|0|0|"
}

test "values may have any number of digits" {
  long = "1234567890".repeat(5)
  expect shown("{long}.1 {long}.2", 52, [:plain]) == "|{long}.1|{long}.2|"
  expect shown("1e3000000 2.5e3000000", 3, [:plain]) == "|1.0|2.5|in units of 1e3000000"
}

test "a column that can't be shown is refused" {
  expect column("1", 7, []) fails :no_notations
  expect column("1", 0, [:plain]) fails :too_narrow(0)
  expect column("", -3, [:plain]) fails :too_narrow(-3)
  expect column("-5", 1, [:plain]) fails :too_narrow(1)
  expect column("100 200", 2, [:plain]) fails :too_narrow(2)
}

test "an outlier is set apart, and comes back exactly" {
  values = "12.5 4200000000.75 13.25 -9e15 830"
  expect shown(values, 7, [:grouped]) == "|  12.50|    >>>|  13.25|    <<<| 830.00|"
  expect column(values, 7, [:grouped]).outliers == [
    Outlier { index: 1, value: exact("4200000000.75") },
    Outlier { index: 3, value: exact("-9e15") },
  ]
}

test "marks shrink to fit a width of 2 or 1" {
  values = "1.1 2.2 3.3 500 -500"
  expect shown(values, 2, [:plain]) == "| 1| 2| 3|>>|<<|"
  expect column(values, 2, [:plain]).outliers
    == [Outlier { index: 3, value: exact("500") }, Outlier { index: 4, value: exact("-500") }]
  expect shown("1 2 3 500 0.01", 1, [:plain]) == "|1|2|3|>|~|"
}

test "a large value is only set apart if that tells more values apart" {
  expect shown("1.11 2.22 3.33 5000", 4, [:plain]) == "|   1|   2|   3|5000|"
  expect shown("1.11 1.22 1.33 5000", 4, [:plain]) == "|1.11|1.22|1.33| >>>|"
}

test "a value isn't set apart for a difference that one more decimal would hide" {
  expect shown("12 25 40 9999.949 9999.951", 7, [:grouped])
    == "|     12|     25|     40| 10,000| 10,000|"
  expect shown("1000 2000 3000 99949 99951", 4, [:plain])
    == "|   1|   2|   3| 100| 100|in thousands"
  expect shown("1 2 3 999.949 999.951", 6, [:grouped]) == "|  1.00|  2.00|  3.00|999.95|999.95|"
  expect shown("1.1 1.2 1.3 1.4 99.9 100", 4, [:plain]) == "| 1.1| 1.2| 1.3| 1.4|99.9| >>>|"
}

test "a large value is set apart if the others would only differ by an accident of rounding" {
  // With no decimals these would all differ, but 1.46 and 1.54 are both 1.5 with one.
  expect shown("1.46 1.54 3 5000", 4, [:plain]) == "|1.46|1.54|3.00| >>>|"
}

test "a decimal that swaps one outlier for another has to tell as many values apart" {
  // With two decimals 999.96 would fit, but -100.5 wouldn't, and would look like -5e9.
  values = "1.1 1.2 1.3 1.4 -100.5 -5e9 999.96"
  expect shown(values, 6, [:grouped], min_decimals: each(0, 2))
    == "|   1.1|   1.2|   1.3|   1.4|-100.5|   <<<|   >>>|"
}

test "a value is only an outlier beyond ten times the median" {
  expect shown("1.01 1.02 1.03 10.3", 4, [:plain]) == "| 1.0| 1.0| 1.0|10.3|"
  expect shown("1.01 1.02 1.03 10.31", 4, [:plain]) == "|1.01|1.02|1.03| >>>|"
}

test "large values aren't hidden for the sake of a small one that's repeated" {
  expect shown("0.5 0.5 0.5 0.5 1e9 2e9 3e9", 7, [:grouped])
    == "|     <1|     <1|     <1|     <1|      1|      2|      3|in billions"
  expect shown("5e-17 ".repeat(5) + "12.5 830 47 1e30", 5, [:plain])
    == "| <0.1| <0.1| <0.1| <0.1| <0.1| 12.5|830.0| 47.0|  >>>|"
}

test "a few wild values don't blank out many rows that differ" {
  ratings = column("1 2 3 4 5 ".repeat(200) + "1e9 2e9 3e9 4e9 5e9 6e9 7e9", 7, [:plain])
  expect ratings.outliers.size == 7 and ratings.cells[0].text == "      1"
  expect shown("1 1 1 1e9", 3, [:plain]) == "|  1|  1|  1|>>>|"
}

test "a few wild values don't blank out many rows of one value" {
  prices = "9.99 ".repeat(200) + "2147483647 4294967295"
  expect shown(prices, 7, [:grouped]) == "|   9.99".repeat(200) + "|    >>>|    >>>|"
  expect column(prices, 7, [:grouped]).outliers == [
    Outlier { index: 200, value: exact("2147483647") },
    Outlier { index: 201, value: exact("4294967295") },
  ]
}

test "a few wild values don't blank out all but the largest ordinary value" {
  expect shown("1 ".repeat(200) + "9 2147483 4294967", 7, [:grouped])
    == "|      1".repeat(200) + "|      9|    >>>|    >>>|"
}

test "a format has to show a quarter of the nonzero rows, and zeros count on neither side" {
  zeros = each(0, 20)
  rest = "0 ".repeat(zeros) + "1e9 2e9"
  expect shown("0.5 ".repeat(6) + rest, 7, [:grouped])
    == "|     <1".repeat(6) + "|      0".repeat(zeros) + "|      1|      2|in billions"
  expect shown("0.5 ".repeat(7) + rest, 7, [:grouped])
    == "|    0.5".repeat(7) + "|    0.0".repeat(zeros) + "|    >>>|    >>>|"
}

test "a sparse format is only used if those of every permitted notation are sparse" {
  values = "1e-40 ".repeat(9) + "5 6"
  expect shown(values, 7, [:prefix]) == "|     <1".repeat(9) + "|      5|      6|"
  expect shown(values, 7, [:prefix, :exponent]) == "|100e-42".repeat(9) + "|    >>>|    >>>|"
}

test "a format that isn't sparse still has to make more pairs differ, to hide the ordinary values" {
  expect shown("5 5 1e9", 7, [:grouped]) == "|      5|      5|    >>>|"
}

test "a sparse format is no rival to one that hides the ordinary values" {
  // More pairs would differ with 9e-35 shown as 0.0001q, and all the others marked.
  expect shown("1e-35 ".repeat(7) + "9e-35 5 5 5", 7, [:prefix])
    == "|     <1".repeat(8) + "|      5|      5|      5|"
}

test "a column isn't refused because most of its values are too small to show" {
  expect shown("1e-40 1e-40 5", 7, [:prefix]) == "|     <1|     <1|      5|"
  expect shown("0.2 0.2 50", 2, [:plain]) == "|<1|<1|50|"
}

test "a ladder marks a column of tiny values, if it would otherwise be refused" {
  expect shown("0.000004 0.000002", 7, [:compact]) == "|     <1|     <1|"
  expect shown("0.000004 -0.000002 0", 7, [:compact]) == "|     <1|    >-1|      0|"
  expect shown("1e-40 0", 7, [:metric, :compact]) == "|    <1q|     0 |"
}

test "a tiny column is only marked in a ladder, where no format will do and its zeros fit" {
  expect column("1e-40 0", 7, [:prefix]) fails :too_narrow(7)
  expect shown("0.000004 0.000002", 7, [:compact, :grouped]) == "|      4|      2|in millionths"
  expect shown("0.00004 0.00002", 7, [:compact]) == "|0.00004|0.00002|"
  expect column("500", 2, [:compact]) fails :too_narrow(2)
  expect column("1e-40 0", 1, [:metric]) fails :too_narrow(1)
  expect shown("1e-40 0", 1, [:metric, :compact]) == "|~|0|"
  expect shown("1e-40", 1, [:metric]) == "|~|"
}

test "a column is only tiny if no value rounds to 1" {
  expect shown("-0.49 0.3", 2, [:compact]) == "|~0|<1|"
  expect shown("-0.5 0.3", 2, [:compact]) == "|-1|<1|"
}

test "a tiny column gets a count like any other, up to the width less 2" {
  values = "0.000004 -0.000002 0"
  expect shown(values, 7, [:compact], min_decimals: 2) == "|  <0.01| >-0.01|   0.00|"
  expect shown(values, 7, [:compact], min_decimals: each(5, 6)) == "|     <1|    >-1|      0|"
  expect shown("1e-9", 7, [:compact], min_decimals: 5) == "|     ~0|"
  expect shown("1e-9", 7, [:compact], min_decimals: each(6, Int.max_value())) == "|     <1|"
  expect shown("1e-40 0", 7, [:metric], min_decimals: 5) == "|    <1q|     0 |"
  expect shown("-0.00004", 7, [:compact], min_decimals: 5) == "|    >-1|"
}

test "zeros don't make the other values outliers" {
  expect shown("0 0 0 0 2e9", 3, [:plain]) == "|  0|  0|  0|  0|  2|in billions"
}

test "a vast range takes no longer than a small one" {
  expect shown("1e-1000000000000 1 2 1e1000000000000", 4, [:plain]) == "|  <1|   1|   2| >>>|"
}

test "a prefix or an exponent is shared by every cell, and needs no note" {
  expect shown("1200000 34500000 400000", 6, [:prefix]) == "|  1.2M| 34.5M|  0.4M|"
  expect shown("1200000 34500000 400000", 6, [:exponent]) == "| 1.2e6|34.5e6| 0.4e6|"
  expect shown("0.0000125 0.00034 1e-12", 7, [:prefix]) == "|  12.5µ| 340.0µ|  <0.1µ|"
  expect shown("999500 12000", 4, [:prefix]) == "|1.0M|  ~0|"
}

test "a bound has the exponent that the numbers share" {
  expect shown("0.0000125 -0.00034 1e-12", 7, [:exponent]) == "|  13e-6|-340e-6|  <1e-6|"
}

test "each power of 1,000 has its prefix, as far as they go" {
  var letters = ""
  for power in -30..=30 by 3 { letters += column("1e{power}", 2, [:prefix]).cells[0].text }
  expect letters == "1q1r1y1z1a1f1p1n1µ1m 11k1M1G1T1P1E1Z1Y1R1Q"
  expect shown("1e33", 5, [:prefix]) == "|1000Q|"
  expect shown("1e-34", 7, [:prefix]) == "|0.0001q|"
  expect column("1e40", 7, [:prefix]) fails :too_narrow(7)
}

test "scientific notation spans any range, with the points lined up" {
  values = "0.00412 12.5 0 56000 4200000000"
  expect shown(values, 7, [:scientific]) == "|4.12e-3|1.25e1 |0.00e0 |5.60e4 |4.20e9 |"
  expect column("1 1e-100", 5, [:scientific]) fails :too_narrow(5)
}

test "rounding that adds a digit raises the exponent, which may need more room" {
  expect shown("9996 -1234", 7, [:scientific]) == "| 1.00e4|-1.23e3|"
  expect shown("9.9996e9 1234", 7, [:scientific]) == "|1.00e10|1.23e3 |"
  expect shown("9.99996e-10 1234", 7, [:scientific]) == "|1.00e-9|1.23e3 |"
}

test "scientific notation wins for spread values, and loses for close ones" {
  expect shown("0.001 0.002 1e9 2e9", 4, [:plain, :scientific]) == "|1e-3|2e-3|1e9 |2e9 |"
  expect shown("1001e6 1002e6", 4, [:scientific, :plain]) == "|1001|1002|in millions"
}

test "scientific notation wins over one that's listed first but would set a value apart" {
  expect shown("19.90 5.50 120 4294967295", 7, [:grouped, :scientific], min_decimals: 2)
    == "|1.990e1|5.500e0|1.200e2|4.295e9|"
}

test "each cell has its own SI prefix, where no one scale holds the values" {
  sizes = "312 4096 18200 950000 1200000 48000000 2300000000 51000000000"
  expect shown(sizes, 7, [:prefix, :metric])
    == "|312.00 |  4.10k| 18.20k|950.00k|  1.20M| 48.00M|  2.30G| 51.00G|"
  format = column(sizes, 7, [:prefix, :metric]).format
  expect format.notation is :metric and format.scale == 0 and format.decimals == 2
  expect column(sizes, 3, [:metric]) fails :too_narrow(3)
}

test "README's column shows its largest value on either ladder" {
  values = "0.25 312 4096 18200 51000000000"
  expect shown(values, 7, [:prefix]) == "|    0.3|  312.0| 4096.0|18200.0|    >>>|"
  expect shown(values, 7, [:metric]) == "|250.00m|312.00 |  4.10k| 18.20k| 51.00G|"
  expect shown(values, 7, [:compact]) == "|  0.25 |312.00 |  4.10K| 18.20K| 51.00B|"
}

test "compact notation keeps fractions and their bounds on the bare step" {
  expect shown("0.001 -0.001 0 0.25 120 -4500 4100000000", 7, [:compact])
    == "| <0.01 |>-0.01 |  0.00 |  0.25 |120.00 | -4.50K|  4.10B|"
}

test "metric notation has steps for fractions, and its bounds are on the lowest" {
  expect shown("0.000042 0.25 0 3.5", 7, [:metric]) == "|  42.0µ| 250.0m|   0.0 |   3.5 |"
  expect shown("1e-40 1 2", 7, [:metric]) == "|    <1q|     1 |     2 |"
}

test "a value that rounds to 1000 is written as 1 on the next step" {
  expect shown("999940 999950 12 999.95", 6, [:compact]) == "|999.9K|  1.0M| 12.0 |  1.0K|"
}

test "a value that's on the ladder has to fit, however large it is" {
  expect shown("1.5 2.5 3.5 4.5 18200 1200000", 4, [:compact]) == "|  2 |  3 |  4 |  5 | 18K|  1M|"
  expect column("1 2 3 4 120e9 1e12", 3, [each(:compact, :metric)]) fails :too_narrow(3)
}

test "a value that's off the ladder takes more digits, or is set apart" {
  values = "5 1200 3400000 2e15 1e30"
  expect shown(values, 7, [:compact]) == "|   5.0 |   1.2K|   3.4M|2000.0T|    >>>|"
  expect column(values, 7, [:compact]).outliers == [Outlier { index: 4, value: exact("1e30") }]
  expect column("1e30 2e30", 7, [:compact]) fails :too_narrow(7)
}

test "the metric ladder ends at Q" {
  expect shown("5 1200 2e33 1e40", 7, [:metric]) == "|   5.0 |   1.2k|2000.0Q|    >>>|"
}

test "a ladder competes with the other notations" {
  expect shown("950000 1250000 1310000", 7, [:compact, :grouped]) == "|950.00K|  1.25M|  1.31M|"
  expect shown("950000 1250000 1251000", 7, [:compact, :grouped])
    == "|  0.950|  1.250|  1.251|in millions"
}

test "of two ladders that do equally well, the first is used" {
  expect shown("1500 2500000000", 7, [:compact, :metric]) == "|   1.5K|   2.5B|"
  expect shown("1500 2500000000", 7, [:metric, :compact]) == "|   1.5k|   2.5G|"
}

test "room is only kept for a suffix if some value has one" {
  expect shown("5 120 999", 3, [:compact]) == "|  5|120|999|"
  expect column("5 120 1000", 3, [:compact]) fails :too_narrow(3)
}

test "rounding decides whether a value needs room for a suffix" {
  expect shown("5 999.6", 3, [:compact]) == "| 5 | 1K|"
  expect shown("5 999.6", 5, [:compact]) == "|  5.0|999.6|"
  expect shown("0.9996 120", 3, [:metric]) == "|  1|120|"
}

test "a mark with no bound stays at the right edge, and its value's step still counts" {
  expect shown("1e-9 1.5 2500", 4, [:compact]) == "|  ~0|1.5 |2.5K|"
  expect shown("1 2 1e1000000000000", 4, [:compact]) == "|  1 |  2 | >>>|"
  expect shown("1e-1000000000000 1 2", 2, [:metric]) == "|~0|1 |2 |"
}

test "prices keep their cents, and the format says so" {
  expect shown("19.90 5.50 120", 7, [:grouped], min_decimals: 2) == "|  19.90|   5.50| 120.00|"
  format = column("19.90 5.50 120", 7, [:grouped], min_decimals: 2).format
  expect format.notation is :grouped and format.scale == 0 and format.decimals == 2
  expect shown("1250 -40.5 0", 10, [:grouped], min_decimals: 2)
    == "|  1,250.00|    -40.50|      0.00|"
  expect shown("0 0", 7, [:plain], min_decimals: 2) == "|   0.00|   0.00|"
}

test "a column that has enough decimals is as it would be with no count" {
  prices = "19.90 5.50 120"
  min_decimals = each(0, 1)
  expect shown(prices, 7, [:grouped], min_decimals) == "|   19.9|    5.5|  120.0|"
  expect column(prices, 7, [:grouped], min_decimals)
    == fit(prices.words().map(exact), 7, [:grouped])
  expect shown("1.459 1.5 2", 7, [:plain], min_decimals: 2) == "|  1.459|  1.500|  2.000|"
}

test "a bound goes by the decimals that are shown" {
  expect shown("1 2 3 1e-8", 7, [:plain], min_decimals: 2) == "|   1.00|   2.00|   3.00|  <0.01|"
  expect shown("1 2 3 1e-8", 4, [:plain], min_decimals: 2) == "|1.00|2.00|3.00|  ~0|"
  expect shown("1e-40 1 2", 7, [:metric], min_decimals: 2) == "| <0.01q|  1.00 |  2.00 |"
}

test "a ladder gets the decimals on every step" {
  expect shown("19.9 4500 2000000", 7, [:compact], min_decimals: 2) == "| 19.90 |  4.50K|  2.00M|"
  expect shown("0.25 3", 8, [:metric], min_decimals: 1) == "|  250.0m|    3.0 |"
}

test "only a column with a scale of 0 gets more decimals" {
  expect shown("1.5 20", 7, [:prefix], min_decimals: 3) == "|  1.500| 20.000|"
  expect column("1.5 20", 7, [:prefix], min_decimals: 3).format.scale == 0
  expect shown("1500 20000", 7, [:prefix], min_decimals: 3) == "|   1.5k|  20.0k|"
  expect column("1500 20000", 7, [:prefix], min_decimals: 3).format.scale == 3
  expect shown("1200000 48500000", 7, [:grouped], min_decimals: 2) == "|    1.2|   48.5|in millions"
  expect shown("0.0000123 0.0000456", 7, [:plain], min_decimals: 2)
    == "|   12.3|   45.6|in millionths"
}

test "README's dear item puts prices in thousands, unless the column is wider or plain" {
  prices = "19.99 5.49 120 1200"
  expect shown(prices, 7, [:grouped], min_decimals: 2)
    == "|0.01999|0.00549|0.12000|1.20000|in thousands"
  expect shown(prices, 8, [:grouped], min_decimals: 2) == "|   19.99|    5.49|  120.00|1,200.00|"
  expect shown(prices, 7, [:plain, :grouped], min_decimals: 2)
    == "|  19.99|   5.49| 120.00|1200.00|"
}

test "README's unrounded float gives prices more than their cents" {
  expect shown("19.90 5.50 120 0.30000000000000004", 12, [:grouped], min_decimals: 2)
    == "| 19.90000000|  5.50000000|120.00000000|  0.30000000|"
  expect shown("19.90 5.50 120 0.30", 12, [:grouped], min_decimals: 2)
    == "|       19.90|        5.50|      120.00|        0.30|"
}

test "a column with exponents gets no more decimals" {
  expect shown("1500 20000", 9, [:scientific], min_decimals: 2) == "|    1.5e3|    2.0e4|"
  expect shown("1.5 20", 9, [:exponent], min_decimals: 2) == "|    1.5e0|   20.0e0|"
}

test "a column gets the whole count, or stays as it is" {
  prices = "1000 2000 3500"
  expect shown(prices, 7, [:grouped], min_decimals: 2) == "|  1,000|  2,000|  3,500|"
  expect column(prices, 7, [:grouped], min_decimals: 2).format.decimals == 0
  expect shown(prices, 7, [:grouped], min_decimals: 1) == "|1,000.0|2,000.0|3,500.0|"
}

test "a column only gets the count if its ordinary values have room for it" {
  expect shown("20 12000", 8, [:plain], min_decimals: 2) == "|   20.00|12000.00|"
  expect shown("20 12000", 7, [:plain], min_decimals: 2) == "|     20|  12000|"
  expect shown("20 12000", 7, [:grouped], min_decimals: 2) == "|     20| 12,000|"
  expect shown("0 0", 3, [:plain], min_decimals: 2) == "|  0|  0|"
  expect shown("0 0", 3, [:plain], min_decimals: 1) == "|0.0|0.0|"
  expect shown("1 -2", 7, [:plain], min_decimals: 4) == "| 1.0000|-2.0000|"
  expect shown("1 -2", 7, [:plain], min_decimals: each(5, Int.max_value())) == "|      1|     -2|"
}

test "an empty column has room for any count that a format can hold" {
  expect column("", 3, [:plain], min_decimals: 8).format.decimals == 8

  notation = each(Notation.all)
  expect column("", 3, [notation], min_decimals: Int.max_value()).cells.is_empty()
  expect column("", 3, [notation], min_decimals: Int.max_value()) == column("", 3, [notation])
}

test "decimals never crowd out a value that's on the ladder, or the only number" {
  expect shown("1 2 3 120e9", 6, [:compact], min_decimals: 1) == "|  1.0 |  2.0 |  3.0 |120.0B|"
  expect shown("1 2 3 120e9", 6, [:compact], min_decimals: 2) == "|    1 |    2 |    3 |  120B|"
  expect shown("1e-40 1e-40 50", 4, [:prefix], min_decimals: 1) == "|<0.1|<0.1|50.0|"
  expect shown("1e-40 1e-40 50", 4, [:prefix], min_decimals: 2) == "|  <1|  <1|  50|"
}

test "a value has to fit on the step that the added decimals put it on" {
  expect shown("995 600 409 -999990 -999.997e12", 7, [:compact], min_decimals: 2)
    == "|   995 |   600 |   409 |    -1M| -1000T|"
  expect shown("995 600 409 -999990", 7, [:compact], min_decimals: each(0, 2))
    == "| 995.0 | 600.0 | 409.0 |  -1.0M|"
  expect shown("1 2 3 -999.999e12", 8, [:compact], min_decimals: each(0, 3))
    == "|    1.0 |    2.0 |    3.0 |-1000.0T|"
  expect shown("1.1 1.2 1.3 -999.96e12", 7, [:compact], min_decimals: 2)
    == "|   1.1 |   1.2 |   1.3 |    <<<|"
}

test "a tiny value has to fit, if the added decimals make it a number" {
  expect shown("2 -0.01", 4, [:compact], min_decimals: 1) == "| 2.0|  ~0|"
  expect shown("2 -0.01", 4, [:compact], min_decimals: 2) == "|   2| >-1|"
}

test "decimals never crowd out a far value" {
  expect shown("1 2 3 50000", 7, [:plain], min_decimals: 2) == "|      1|      2|      3|  50000|"
  expect column("1 2 3 50000", 7, [:plain], min_decimals: 2).outliers.is_empty()
  expect shown("1 2 3 50000 60000", 7, [:plain], min_decimals: 2)
    == "|      1|      2|      3|  50000|  60000|"
  expect shown("1.11 2.22 3.335 0.04 5000", 4, [:plain], min_decimals: each(0, 2))
    == "|   1|   2|   3|  <1|5000|"
}

test "a count never sets apart a value that shows without it" {
  prices = "19.9 5.5 12 8 1250"
  expect shown(prices, 7, [:grouped], min_decimals: 2)
    == "|   19.9|    5.5|   12.0|    8.0|1,250.0|"
  expect column(prices, 7, [:grouped], min_decimals: 2).outliers.is_empty()
  expect shown(prices, 8, [:grouped], min_decimals: 2)
    == "|   19.90|    5.50|   12.00|    8.00|1,250.00|"
}

test "a value that's set apart anyway doesn't stand in the way of a count" {
  expect shown("19.9 5.5 120 4294967295", 7, [:grouped], min_decimals: 2)
    == "|  19.90|   5.50| 120.00|    >>>|"
}

test "decimals don't make tiny values of both signs alike" {
  expect shown("1 2 3 1e-9 -1e-9", 4, [:plain], min_decimals: 1) == "| 1.0| 2.0| 3.0|<0.1|  ~0|"
  expect shown("1 2 3 1e-9 -1e-9", 4, [:plain], min_decimals: 2) == "|   1|   2|   3|  <1| >-1|"
}

test "decimals don't make a column sparse" {
  expect shown("1e-40 ".repeat(5) + "5 500 500", 5, [:prefix], min_decimals: 2)
    == "|   <1".repeat(5) + "|    5|  500|  500|"
}

test "decimals don't make two values alike, if a format that was passed over tells them all apart" {
  // In thousands, these are <1, 1499, 1501 and >>>. With a decimal, two of them would be 1.5M.
  values = "1 ".repeat(5) + "1499000 1501000 2e15"
  expect shown(values, 5, [:plain, :compact], min_decimals: each(0..=2))
    == "|   1 ".repeat(5) + "|   1M|   2M|2000T|"
}

test "a long, dense column keeps every difference, and sets its one outlier apart" {
  var values = List.filled_by(50_000, index => exact("{index}e-4"))
  values.push(exact("1e9"))
  fitted = fit(values, 7, [:plain, :grouped, :prefix, :exponent, :scientific])
  expect Set.of(fitted.cells.map(cell => cell.text)).size == values.size
  expect fitted.outliers == [Outlier { index: 50_000, value: exact("1e9") }]

  // Compact notation has room for it too.
  with_ladders = fit(values, 7, Notation.all)
  expect Set.of(with_ladders.cells.map(cell => cell.text)).size == values.size
  expect with_ladders.cells[50_000].text == "1.0000B"
}

test "a problem says what's wrong" {
  expect "{Problem.no_notations}" == "no notation is permitted"
  expect "{Problem.too_narrow(2)}" == "no permitted notation can show these values in a width of 2"
}

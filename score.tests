import ./helpers { number_of }

fn score(values: Str) -> Score {
  tenths = Format.new(:plain, scale: 0, decimals: 1, width: 5)
  Score.of(tenths, values.words().map(number_of))
}

test "each mark is told apart from zero and from the other marks" {
  expect score("-2e9 -1e9 -2e-9 -1e-9 0 1e-9 2e-9 1e9 2e9").told_apart == 5
}

test "marks with no room for a sign count once, even with a zero between them" {
  values = "-1e-9 0 1e-9".words().map(number_of)
  formats = [5, 4, 3].map(width => Format.new(:plain, scale: 0, decimals: 1, width))
  expect formats.map(format => Score.of(format, values).told_apart) == [3, 3, 2]
}

test "close values count once for each step that they cover" {
  expect score("1.049 1.051").told_apart == 1
  expect score("1.0 1.049 1.051 1.1 1.149 1.151").told_apart == 3
}

test "an outlier only counts if one more decimal would tell it from the numbers" {
  expect score("-99.951 -99.949 999.949 999.951").told_apart == 2
  expect score("-99.96 -99.949 999.949 999.96").told_apart == 4
  expect score("-1e1000000000000 -99.951 -99.949 999.949 999.951 1e1000000000000").told_apart == 4
}

test "each kind of loss is counted" {
  expect score("0.012 1.5 2.34 56.78 123456")
    == Score { told_apart: 5, outliers: 1, too_small: 1, rough: 1, digits_kept: 7 }
}

test "zero loses nothing at any scale" {
  millions = Format.new(:plain, scale: 6, decimals: 0, width: 5)
  expect Score.of(millions, [number_of("0")]) == Score { told_apart: 1 }
}

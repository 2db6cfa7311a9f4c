// What `fit` accepts and refuses, at the edges of its input. The examples of each other rule are in
// tests/examples, which has a file for each topic.

import ./helpers { column, exact, shown }

test "a column may be empty, or all zeros" {
  expect column("", 7, [each(Notation.all)]).cells.is_empty()
  expect shown("0 -0.00", 1, [:grouped]) == "|0|0|"
}

test "values may have any number of digits" {
  long = "1234567890".repeat(5)
  expect shown("{long}.1 {long}.2", 52, [:plain]) == "|{long}.1|{long}.2|"
  expect shown("1e3000000 2.5e3000000", 3, [:plain]) == "|1.0|2.5|in units of 1e3000000"
}

test "a vast range takes no longer than a small one" {
  expect shown("1e-1000000000000 1 2 1e1000000000000", 4, [:plain]) == "|  <1|   1|   2| >>>|"
}

test "a long, dense column keeps every difference, and sets its one outlier apart" {
  var values = List.filled_by(50_000, index => exact("{index}e-4"))
  values.push(exact("1e9"))
  fitted = fit(values, 7, [:plain, :grouped, :prefix, :exponent, :scientific])
  expect Set.of(fitted.cells.map(cell => cell.text)).size == values.size
  expect fitted.outliers == [Outlier { index: 50_000, value: exact("1e9") }]

  // Compact notation has room for it too.
  with_ladders = fit(values, 7, Notation.all)
  expect Set.of(with_ladders.cells.map(cell => cell.text)).size == values.size
  expect with_ladders.cells[50_000].text == "1.0000B"
}

test "a notation may be listed more than once" {
  notations: List<Notation> = [:prefix, :prefix]
  expect shown("1200 3400", 4, notations + Notation.all) == "|1.2k|3.4k|"
}

test "a column that can't be shown is refused" {
  expect column("1", 7, []) fails :no_notations
  expect column("1", 0, [:plain]) fails :too_narrow(0)
  expect column("", -3, [:plain]) fails :too_narrow(-3)
  expect column("-5", 1, [:plain]) fails :too_narrow(1)
  expect column("100 200", 2, [:plain]) fails :too_narrow(2)
}

test "a problem says what's wrong" {
  expect "{Problem.no_notations}" == "no notation is permitted"
  expect "{Problem.too_narrow(2)}" == "no permitted notation can show these values in a width of 2"
}

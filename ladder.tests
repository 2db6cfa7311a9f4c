import ./helpers { number_of }

fn Ladder.steps(self, values: Str, decimals: Size) -> List<Int> {
  values.words().map(value => @step(number_of(value), decimals))
}

test "a value goes on the highest step that it reaches, or else on the lowest" {
  values = "1e-40 0.00099 -0.25 0 1 999 -1000 4.1e9 1e15 1e1000000000000"
  expect Ladder.metric.steps(values, decimals: 0) == [-30, -6, -3, 0, 0, 0, 3, 9, 15, 30]
  expect Ladder.compact.steps(values, decimals: 0) == [0, 0, 0, 0, 0, 0, 3, 9, 12, 12]
}

test "a value that rounds to 1000 goes on the next step, if there is one" {
  values = "999940 999950 -999.95 0.99995 999.95e30"
  expect Ladder.metric.steps(values, decimals: 1) == [3, 6, 3, 0, 30]
  expect Ladder.metric.steps(values, decimals: 2) == [3, 3, 0, -3, 30]
}

test "a value is off the ladder if it rounds to 1000 on the top step" {
  expect Ladder.compact.is_outgrown_by(number_of(each("1e15", "-999.96e12")), decimals: 1)
  expect not Ladder.compact.is_outgrown_by(number_of(each("0", "999.96e12")), decimals: 2)
  expect not Ladder.metric.is_outgrown_by(number_of("1e15"), decimals: 1)
}

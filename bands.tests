import ./helpers { number_of }

fn numbers(values: Str) -> List<Number> { values.words().map(number_of) }

test "the bands meet where rounding makes a value vanish or overflow" {
  values = numbers("-1e9 -99.95 -99.94 -0.05 -0.049 0 0 1e-9 0.049 0.05 999.94 999.95")
  bands = Bands.of(Format.new(:plain, scale: 0, decimals: 1, width: 5), values)
  expect bands.far_below == numbers("-1e9 -99.95")
  expect bands.negative == numbers("-99.94 -0.05")
  expect bands.tiny_negative == numbers("-0.049")
  expect bands.zeros == numbers("0 0")
  expect bands.tiny_positive == numbers("1e-9 0.049")
  expect bands.positive == numbers("0.05 999.94")
  expect bands.far_above == numbers("999.95")
}

import ./helpers { number_of }

const tenths = Format.new(:grouped, scale: 0, decimals: 1, width: 7)

fn Format.show(self, value: Str) -> Text { @cell(number_of(value)).text }

test "numbers are rounded, grouped and aligned at the point" {
  expect tenths.show("1234.56") == "1,234.6"
  expect tenths.show("-12") == "  -12.0"
  expect tenths.show("0.05") == "    0.1"
  expect tenths.show("-0") == "    0.0"
  expect Format.new(:plain, 0, 1, 7).show("12345.67") == "12345.7"
  expect Format.new(:grouped, 3, 1, 7).show("1234567") == "1,234.6"
}

test "commas go where std puts them" (whole: Int) {
  wide = Format.new(:grouped, 0, 0, 30)
  expect wide.show("{whole}") == whole.with_commas().pad_start(30)
}

test "the digit and the comma that rounding adds have to fit too" {
  expect tenths.show("999.95") == "1,000.0"
  expect tenths.show("9999.94") == "9,999.9"
  expect tenths.show("9999.95") == "    >>>"
  expect tenths.show("-999.94") == " -999.9"
  expect tenths.show("-999.95") == "    <<<"
}

test "a value that would round to zero is marked" {
  expect tenths.cell(number_of("0.049")) == Cell { text: "   <0.1", kind: :too_small }
  expect tenths.show("-0.049") == "  >-0.1"
  expect Format.new(:grouped, 0, 1, 3).show("0.049") == " ~0"
  expect Format.new(:grouped, 0, 0, 1).show("0.049") == "~"
}

test "a vast exponent is never written out" {
  expect tenths.cell(number_of("1e1000000000000")) == Cell { text: "    >>>", kind: :outlier }
  expect tenths.show("1e-1000000000000") == "   <0.1"
}

test "the note names the scale" {
  notes = [-15, -12, -9, -6, -3, 3, 6, 9, 12, 15].filter_map(
    scale => Format.new(:grouped, scale, 1, 7).note()
  )
  expect notes == [
    "in units of 1e-15", "in trillionths", "in billionths", "in millionths", "in thousandths",
    "in thousands", "in millions", "in billions", "in trillions", "in units of 1e15",
  ]
  expect tenths.note() is none
}

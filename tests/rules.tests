// Reads columns back as a person would, from the cells and the note alone, and checks that they
// never mislead.

import narrow { Column }
import ./samples { Sample, ten_to }

// What a cell's text says: an amount, and how much its last digit is worth.
data Figure { amount: i128, step: i128, power: Int, decimals: Int }

fn power_in_note(note: Str) -> Int {
  for at, name in ["thousand", "million", "billion", "trillion"] {
    if note == "in {name}s" { return 3 * (at + 1) }
    if note == "in {name}ths" { return -3 * (at + 1) }
  }

  note.trim_prefix("in units of 1e").to_int() else panic("the note names a scale")
}

fn figure(column: Column, row: Int) -> Figure {
  var text: Text = column.cells[row].text.trim().trim_prefix("<").trim_prefix(">")
  for at, prefix in ["p", "n", "µ", "m", "_", "k", "M", "G", "T", "P"] {
    text = text.replace(prefix, "e{3 * at - 12}")
  }

  (numeral, exponent) = text.cut('e')
  power = ((exponent else "0").to_int() else panic("the exponent is a number"))
    + (column.note.map(note => power_in_note(note)) else 0)
  decimals = (numeral.cut('.').1 else "").size
  step = ten_to(power - decimals)
  count = numeral.replace(",", "").replace(".", "").to_int() else panic("the cell has a number")
  Figure { amount: count * step, step, power, decimals }
}

// Where a reader would put a cell on the number line. Marks for tiny values go just beside zero.
fn position(column: Column, row: Int) -> i128 {
  text = column.cells[row].text.trim()
  if text.bytes.all(byte => byte == '>') { return i128.max_value() }
  if text.bytes.all(byte => byte == '<') { return i128.min_value() }
  match text[0] {
    '~' => 0
    '<' => 1
    '>' => -1
    else => figure(column, row).amount
  }
}

// How many characters come before the point, or before where it would be.
fn point_position(text: Str) -> Int { text.skip(0, ascii_set(" -,0123456789<>")) }

fn check_cell(column: Column, row: Int, value: i128) {
  cell = column.cells[row]
  match cell.kind {
    :number => {
      shown = figure(column, row)
      expect 2 * (shown.amount - value).abs() <= shown.step
      expect shown.amount.sign() == value.sign()
      expect cell.text.trim().starts_with("-") == (value < 0)
    }
    :too_small => {
      step = ten_to(column.format.scale - column.format.decimals)
      expect 0 < 2 * value.abs() < step
      if not cell.text.contains("~") {
        expect figure(column, row).amount == value.sign() * step
        expect position(column, row) == value.sign()
      }
    }
    :outlier => expect position(column, row)
      == if value < 0 { i128.min_value() } else { i128.max_value() }
  }
}

fn check_rules(sample: Sample) {
  column = sample.fit() else return
  expect column.cells.size == sample.values.size
  expect sample.notations.has(column.format.notation)
  expect column.outliers.is_empty() or 2 * column.outliers.size < sample.values.size

  for row, value in sample.values {
    cell = column.cells[row]
    expect cell.text.char_count() == sample.width
    expect column.outliers.count(outlier => outlier.index == row) == Int(cell.kind is :outlier)
    check_cell(column, row, value)

    for other_row, other in column.cells {
      if value < sample.values[other_row] {
        expect position(column, row) <= position(column, other_row)
      }

      if cell.kind is not :number or other.kind is not :number { continue }
      (mine, theirs) = (figure(column, row), figure(column, other_row))
      expect point_position(cell.text) == point_position(other.text)
      expect mine.decimals == theirs.decimals
      expect mine.power == theirs.power or column.format.notation is :scientific
    }
  }
}

test "5,000 fixed columns never mislead" { check_rules(Sample.new(u64(each(0..5000)))) }

test "no column misleads" (seed: u64) { check_rules(Sample.new(seed)) }

test "four characters are always enough for plain or grouped digits" (seed: u64) {
  sample = Sample { ..Sample.new(seed), width: 4, notations: [each(:plain, :grouped)] }
  expect sample.fit() is not none
}

test "the order of the rows doesn't change the format" (seed: u64) {
  sample = Sample.new(seed)
  expect Sample { ..sample, values: sample.values.reversed() }.fit()?.format == sample.fit()?.format
}

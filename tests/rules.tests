// Reads columns back as a person would, from the cells and the note alone, and checks that they
// never mislead.

import narrow { Column, Notation }
import ./samples { Sample, Shape, compact_letters, max_digits, prefix_letters, ten_to }

// What a cell's text says: `count` steps of 10^(`power` - `decimals`).
data Figure { count: i128, power: Int, decimals: Int }

fn Figure.place(self) -> Int { @power - @decimals }

// In a sample's units. No value has a digit that's finer than those, so no cell may have one.
fn Figure.amount(self, unit: Int) -> i128 {
  if @count == 0 { return 0 }
  if @place() >= unit { return @count * ten_to(@place() - unit) }
  expect @count % ten_to(unit - @place()) == 0
  @count / ten_to(unit - @place())
}

fn power_in_note(note: Str) -> Int {
  for at, name in ["thousand", "million", "billion", "trillion"] {
    if note == "in {name}s" { return 3 * (at + 1) }
    if note == "in {name}ths" { return -3 * (at + 1) }
  }

  note.trim_prefix("in units of 1e").to_int() else panic("the note names a scale")
}

fn figure(column: Column, row: Int) -> Figure {
  var text: Text = column.cells[row].text.trim().trim_prefix("<").trim_prefix(">")
  text = text.replace("K", "e3").replace("B", "e9")
  for at, prefix in prefix_letters.char_list() { text = text.replace("{prefix}", "e{3 * at - 30}") }

  (numeral, exponent) = text.cut('e')
  power = ((exponent else "0").to_int() else panic("the exponent is a number"))
    + (column.note.map(note => power_in_note(note)) else 0)
  decimals = (numeral.cut('.').1 else "").size
  var count: i128 = 0
  for byte in numeral.trim_prefix("-").replace(",", "").replace(".", "").bytes {
    count = 10 * count + (byte.to_digit(10) else panic("the cell has a number"))
  }

  if numeral.starts_with("-") { count = -count }
  Figure { count, power, decimals }
}

// Where a reader would put a cell on the number line. Marks for tiny values go just beside zero.
fn position(column: Column, row: Int, unit: Int) -> i128 {
  text = column.cells[row].text.trim()
  if text.bytes.all(byte => byte == '>') { return i128.max_value() }
  if text.bytes.all(byte => byte == '<') { return i128.min_value() }
  match text[0] {
    '~' => 0
    '<' => 1
    '>' => -1
    else => 2 * figure(column, row).amount(unit)
  }
}

// How many characters come before the point, or before where it would be.
fn point_position(text: Str) -> Int { text.trim_end().skip(0, ascii_set(" -,0123456789<>")) }

// Whether a size is less than half of 10^`power`, or with `or_equal`, no more than that.
fn is_under_half(size: i128, power: Int, or_equal: Bool) -> Bool {
  power > max_digits or 2 * size < ten_to(max(power, 0)) + Int(or_equal)
}

// The powers of ten that a ladder's first and last steps stand for.
data Ladder { lowest: Int, top: Int }

fn ladder_of(column: Column) -> Ladder? {
  match column.format.notation {
    :metric => Ladder { lowest: -30, top: 30 }
    :compact => Ladder { lowest: 0, top: 12 }
    else => none
  }
}

fn check_cell(column: Column, row: Int, sample: Sample) {
  (cell, value, unit) = (column.cells[row], sample.values[row], sample.unit)
  match cell.kind {
    :number => {
      shown = figure(column, row)
      expect is_under_half((shown.amount(unit) - value).abs(), shown.place() - unit, or_equal: true)
      expect shown.count.sign() == value.sign()
      expect cell.text.trim().starts_with("-") == (value < 0)
    }
    :too_small => {
      place = (ladder_of(column)?.lowest else column.format.scale) - column.format.decimals
      expect value != 0 and is_under_half(value.abs(), place - unit, or_equal: false)
      if not cell.text.contains("~") {
        expect figure(column, row).count == value.sign() and figure(column, row).place() == place
        expect position(column, row, unit) == value.sign()
      }
    }
    :outlier => {
      expect position(column, row, unit)
        == if value < 0 { i128.min_value() } else { i128.max_value() }

      others = sample.values.filter(other => other != 0)
      expect 2 * others.count(other => 10 * other.abs() < value.abs()) > others.size
    }
  }
}

// Only the top step shows 1000 or more, and only the lowest a nonzero size under 1. A value that's
// set apart would round to 1000 or more on the top step.
fn check_step(column: Column, row: Int, sample: Sample, ladder: Ladder) {
  decimals = column.format.decimals
  if column.cells[row].kind is :number {
    shown = figure(column, row)
    if shown.count.abs() >= ten_to(decimals + 3) { expect shown.power == ladder.top }
    if 0 < shown.count.abs() < ten_to(decimals) { expect shown.power == ladder.lowest }
    if shown.count == 0 { expect shown.power == 0 }
  }

  end = ladder.top + 3 - sample.unit
  if column.cells[row].kind is :outlier and end > 0 {
    shortfall = ten_to(end) - sample.values[row].abs()
    expect is_under_half(shortfall, end - 3 - decimals, or_equal: true)
  }
}

fn check_rules(sample: Sample) {
  column = sample.fit() else return
  expect column.cells.size == sample.values.size
  expect sample.notations.has(column.format.notation)
  expect column.outliers.is_empty() or 2 * column.outliers.size < sample.values.size

  positions = List.filled_by(column.cells.size, row => position(column, row, sample.unit))
  first_number = column.cells.find_where(cell => cell.kind is :number)
  for row, value in sample.values {
    cell = column.cells[row]
    expect cell.text.char_count() == sample.width
    expect column.outliers.count(outlier => outlier.index == row) == Int(cell.kind is :outlier)
    check_cell(column, row, sample)
    if ladder_of(column) is some(ladder) { check_step(column, row, sample, ladder) }

    for other_row, other in sample.values {
      if value < other { expect positions[row] <= positions[other_row] }
    }

    if cell.kind is :number and first_number is some(first) {
      (mine, theirs) = (figure(column, row), figure(column, first))
      expect point_position(cell.text) == point_position(column.cells[first].text)
      expect mine.decimals == theirs.decimals
      expect mine.power == theirs.power
        or column.format.notation is :scientific | :metric | :compact
    }
  }
}

test "5,000 fixed clustered columns never mislead" {
  check_rules(Sample.clustered(u64(each(0..5000))))
}

test "2,000 fixed large columns never mislead" { check_rules(Sample.large(u64(each(0..2000)))) }

test "5,000 fixed stepped columns never mislead" { check_rules(Sample.stepped(u64(each(0..5000)))) }

test "no column misleads" (seed: u64) { check_rules(each(Shape.all).draw(seed)) }

test "3,000 fixed columns of prices never mislead" {
  check_rules(Sample.priced(u64(each(0..3000))))
}

test "3,000 fixed tiny columns never mislead" { check_rules(Sample.tiny(u64(each(0..3000)))) }

test "no column with min_decimals misleads" (seed: u64) {
  check_rules(each(Shape.all).draw_with_min_decimals(seed))
}

// `min_decimals` only adds decimals, and hides no value. A column that it's meant for gets all of
// it, unless some number or bound has no room for that, and then it doesn't change.
fn check_min_decimals(sample: Sample) {
  (with_count, without) = (sample.fit(), Sample { ..sample, min_decimals: 0 }.fit())
  expect (with_count is none) == (without is none)
  (some(after), some(before)) = (with_count, without) else return
  expect after.outliers.all(outlier => before.outliers.has(outlier))

  (format, usual) = (after.format, before.format)
  if usual.scale != 0
      or usual.notation is :exponent | :scientific
      or usual.decimals >= sample.min_decimals {
    expect after == before
    return
  }

  expect format.notation == usual.notation and format.scale == 0 and after.note == before.note
  expect usual.decimals <= format.decimals <= sample.min_decimals
  if format.decimals < sample.min_decimals {
    expect after == before
    expect List.filled_by(after.cells.size, row => is_full(after, row, sample)).has(true)
  }
}

// Whether a cell may have no room for `min_decimals`. On a ladder, a value that was rounded up to a
// step or off the top may drop back, as 1.0 does to 999.99m.
fn is_full(column: Column, row: Int, sample: Sample) -> Bool {
  (cell, size, decimals) = (column.cells[row], sample.values[row].abs(), column.format.decimals)
  if cell.kind is :outlier {
    return ladder_of(column) is some(ladder) and "{size}".size + sample.unit <= ladder.top + 3
  }

  var needed = sample.min_decimals - decimals + if decimals == 0 { ".".size } else { 0 }
  if cell.kind is :number and ladder_of(column) is not none {
    shown = figure(column, row)
    is_rounded_up = shown.amount(sample.unit).abs() > size
    if is_rounded_up and shown.count.abs() == ten_to(decimals) { needed += "99m".size }
  }

  // A value with no room for its bound has none to become a number either.
  cell.text.contains("~") or not cell.text.starts_with(" ".repeat(needed))
}

test "3,000 fixed columns of prices get min_decimals if they have room" {
  check_min_decimals(Sample.priced(u64(each(0..3000))))
}

test "every column gets min_decimals if it has room" (seed: u64) {
  check_min_decimals(each(Shape.all).draw_with_min_decimals(seed))
}

test "four characters are always enough for plain or grouped digits" (seed: u64) {
  sample = Sample { ..each(Shape.all).draw(seed), width: 4, notations: [each(:plain, :grouped)] }
  expect sample.fit() is not none
}

test "the order of the rows doesn't change the format" (seed: u64) {
  sample = each(Shape.all).draw(seed)
  expect Sample { ..sample, values: sample.values.reversed() }.fit()?.format == sample.fit()?.format
}

test "the large columns reach every prefix, and long ones have every kind of mark" {
  columns = List.filled_by(2000, seed => Sample.large(u64(seed))).filter_map(sample => sample.fit())
  with_prefixes = columns.filter(column => column.format.notation is :prefix)
  expect Set.of(with_prefixes.map(column => column.format.scale)).size == 21
  expect columns.any(column => column.format.decimals > 15)

  cells = columns.filter(column => column.cells.size > 30).flat_map(column => column.cells)
  for mark in [">>>", "<<<", "<0.", ">-0.", "~0"] {
    expect cells.any(cell => cell.text.contains(mark))
  }
}

test "the stepped columns reach every step of both ladders, and have every kind of mark" {
  (notation, letters) = each((Notation.metric, prefix_letters), (Notation.compact, compact_letters))
  cells = List
    .filled_by(5000, seed => Sample.stepped(u64(seed)))
    .filter_map(sample => sample.fit())
    .filter(column => column.format.notation == notation)
    .flat_map(column => column.cells)

  for letter in letters.chars { expect cells.any(cell => cell.text.ends_with("{letter}")) }
  for part in [">>>", "<<<", "<0.", ">-0.", "~0", "1000."] {
    expect cells.any(cell => cell.text.contains(part))
  }
}

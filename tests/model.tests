// A slow version of the choice, which writes the column out in every format and compares the text.
// It shows that the package's search never skips a format that would have won.

import narrow { Cell, Kind, Notation }
import ./samples { Sample, Shape, compact_letters, max_digits, prefix_letters, ten_to }

// A format for values that are counts of 10^`unit`.
data Choice { notation: Notation, scale: Int, decimals: Int, unit: Int }

fn Choice.first_place(self, value: i128) -> Int {
  if value == 0 { 0 } else { "{value.abs()}".size - 1 + @unit }
}

fn significant_digits(value: i128) -> Int { "{value.abs()}".trim_chars("0").size }

// The power of ten that the digit before the point stands for.
fn Choice.power(self, value: i128) -> Int {
  match @notation {
    :plain | :grouped | :prefix | :exponent => @scale
    :scientific => @first_place(value)
    :metric => @highest_step(value, lowest: -30, top: 30)
    :compact => @highest_step(value, lowest: 0, top: 12)
  }
}

fn Choice.highest_step(self, value: i128, lowest: Int, top: Int) -> Int {
  first_place = @first_place(value)
  var step = top
  while step > lowest and step > first_place { step -= 3 }
  step
}

fn Choice.rounded(self, value: i128) -> i128 {
  dropped = @power(value) - @decimals - @unit
  if dropped <= 0 { return value }
  if dropped > max_digits { return 0 }
  step = ten_to(dropped)
  value.sign() * ((value.abs() + step / 2) / step) * step
}

// A rounded value's digits, down to the last that's shown.
fn Choice.digits(self, rounded: i128) -> Text {
  if rounded == 0 { return "0" }
  dropped = @power(rounded) - @decimals - @unit
  if dropped < 0 { return "{rounded.abs()}" + "0".repeat(-dropped) }
  "{rounded.abs() / ten_to(dropped)}"
}

fn Choice.numeral(self, is_negative: Bool, unpadded: Str) -> Text {
  digits = unpadded.pad_start(@decimals + 1, '0')
  var point = digits.size - @decimals, text: Text = digits
  if @decimals > 0 { text.insert(point, ".") }
  while @notation is :grouped and point > 3 {
    point -= 3
    text.insert(point, ",")
  }

  if is_negative { "-{text}" } else { text }
}

// A number's suffix goes by what it rounds to, and a bound's by the value itself.
fn Choice.suffix(self, value: i128) -> Text {
  rounded = @rounded(value)
  power = @power(if rounded == 0 { value } else { rounded })
  match @notation {
    :plain | :grouped => ""
    :prefix | :metric => "{prefix_letters.char_list()[power / 3 + 10]}".trim()
    :compact => "{compact_letters.char_list()[power / 3]}".trim()
    :exponent | :scientific => "e{power}"
  }
}

fn Choice.cells(self, sample: Sample) -> List<Cell> {
  room = sample.values.map(value => @suffix(value).char_count()).max() else 0
  sample.values.map(value => {
    rounded = @rounded(value)
    suffix = @suffix(value).pad_end(room)
    if value != 0 and rounded == 0 {
      least = @numeral(value < 0, "1") + suffix
      bound = if value < 0 { ">{least}" } else { "<{least}" }
      return first_that_fits([bound, "~0", "~"], :too_small, sample.width) else panic("~ fits")
    }

    marks = if value < 0 { "<<<" } else { ">>>" }
    first_that_fits([@numeral(value < 0, @digits(rounded)) + suffix], :number, sample.width)
      else Cell { text: marks.first_bytes(sample.width).pad_start(sample.width), kind: :outlier }
  })
}

fn first_that_fits(texts: [Text], kind: Kind, width: Int) -> Cell? {
  text = try texts.first_where(text => text.char_count() <= width)
  Cell { text: text.pad_start(width), kind }
}

fn ordinary_values(values: [i128]) -> List<i128> {
  sizes = values.filter(value => value != 0).map(value => value.abs()).sorted()
  values.filter(value => value == 0 or value.abs() <= 10 * sizes[sizes.size / 2])
}

fn Choice.may_set_apart(self, value: i128, ordinary: [i128]) -> Bool {
  not ordinary.has(value) and match @notation {
    :plain | :grouped | :prefix | :exponent => true
    :scientific => false
    :metric => @first_place(@rounded(value)) >= 33
    :compact => @first_place(@rounded(value)) >= 15
  }
}

fn Choice.is_allowed(self, values: [i128], ordinary: [i128], cells: [Cell]) -> Bool {
  if @notation is :scientific { return cells.all(cell => cell.kind is :number) }
  var has_digits = false
  for row, value in values {
    if cells[row].kind is :outlier and not @may_set_apart(value, ordinary) { return false }
    if value != 0 and cells[row].kind is :number { has_digits = true }
  }

  has_digits or values.all(value => value == 0)
}

// The size of the largest value that's shown as a number.
fn largest_shown(values: [i128], cells: [Cell]) -> i128 {
  var largest: i128 = 0
  for row, value in values {
    if cells[row].kind is :number { largest = max(largest, value.abs()) }
  }

  largest
}

fn hides_ordinary(values: [i128], ordinary: [i128], cells: [Cell]) -> Bool {
  for row, value in values {
    if value != 0 and ordinary.has(value) and cells[row].kind is :number { return false }
  }

  true
}

fn count_differing_pairs(cells: [Cell]) -> Int {
  cells.sum(cell => cells.count(other => other.text != cell.text)) / 2
}

// The most rows that differ from each other both in their text and with one more decimal, whether
// or not that would fit. Each row joins a text to such a closer look, so that's the largest
// matching of the one to the other.
fn Choice.told_apart(self, values: [i128], cells: [Cell]) -> Int {
  finer = Choice { ..self, decimals: @decimals + 1 }
  var looks = Map<Text, List<Text>>()
  for row, value in values {
    looks.get_or_insert(cells[row].text, []).push("{value.sign()} {finer.rounded(value)}")
  }

  var matched = Map<Text, Text>()
  for text, _ in looks {
    var tried = Set<Text>()
    _ = find_match(text, looks, edit matched, edit tried)
  }

  matched.size
}

// Gives a text one of its looks, if that's free or the text that has it can take another.
fn find_match(
  text: Str,
  looks: Map<Text, List<Text>>,
  edit matched: Map<Text, Text>,
  edit tried: Set<Text>,
) -> Bool {
  for look in looks[text] {
    if tried.has(look) { continue }
    tried.add(look)
    if matched.get(look) is some(rival) and not find_match(rival, looks, edit matched, edit tried) {
      continue
    }

    matched[look] = text
    return true
  }

  false
}

// The criteria in README.md, in order. Less is better.
fn Choice.cost(self, sample: Sample, ordinary: [i128]) -> List<Int> {
  cells = @cells(sample)
  var rough = 0, lost = 0
  for row, value in sample.values {
    var kept = 0
    if value != 0 and cells[row].kind is :number {
      last_place = @power(@rounded(value)) - @decimals
      kept = min(@first_place(value) - last_place + 1, significant_digits(value))
      if kept < min(3, significant_digits(value)) { rough += 1 }
    }

    lost += significant_digits(value) - kept
  }

  largest = if hides_ordinary(sample.values, ordinary, cells) {
    largest_shown(sample.values, cells)
  } else {
    ordinary.map(value => value.abs()).max() else 0
  }

  [
    -@told_apart(sample.values, cells),
    cells.count(cell => cell.kind is :outlier),
    cells.count(cell => cell.kind is :too_small),
    rough,
    sample.notations.find(@notation) else panic("the notation is permitted"),
    Int(@scale != 0 and @notation is :plain | :grouped),
    lost,
    (@scale - @first_place(largest).floor_div(3) * 3).abs(),
    @decimals,
    @scale,
  ]
}

// Further from the values than this, a scale would make them all overflow or all round to zero.
fn scales(sample: Sample, notation: Notation) -> List<Int> {
  var found: List<Int> = [0]
  if notation is :scientific | :metric | :compact { return found }
  if notation is :prefix { return List.filled_by(21, at => 3 * at - 30) }
  for scale in sample.unit - sample.width..=sample.unit + max_digits + sample.width {
    if scale % 3 == 0 { found.push_unique(scale) }
  }

  found
}

fn all_choices(sample: Sample) -> List<Choice> {
  var choices = List<Choice>()
  for notation in sample.notations {
    for scale in scales(sample, notation) {
      for decimals in 0..sample.width {
        choices.push(Choice { notation, scale, decimals, unit: sample.unit })
      }
    }
  }

  choices
}

fn is_sparse(values: [i128], cells: [Cell]) -> Bool {
  zeros = values.count(value => value == 0)
  4 * (cells.count(cell => cell.kind is :number) - zeros) < values.size - zeros
}

// The formats that will do, without the sparse ones unless they're all sparse.
fn remaining_choices(sample: Sample) -> List<Choice> {
  ordinary = ordinary_values(sample.values)
  allowed = all_choices(sample)
    .filter(choice => choice.is_allowed(sample.values, ordinary, choice.cells(sample)))
  dense = allowed.filter(choice => not is_sparse(sample.values, choice.cells(sample)))
  if dense.is_empty() { allowed } else { dense }
}

fn best_choice(sample: Sample) -> Choice? {
  ordinary = ordinary_values(sample.values)
  ranked = remaining_choices(sample)
    .map(choice => (choice.cost(sample, ordinary), choice))
    .sorted_by(entry => entry.0)
    .map(entry => entry.1)

  best = ranked.first() else return choice_for_tiny(sample)
  winner = pick_winner(sample, ordinary, best, ranked)
  if winner.scale != 0 or winner.notation is :exponent | :scientific { return winner }
  if winner.decimals >= sample.min_decimals { return winner }

  // It gets the count if it's then still among the remaining formats, sets no other value apart and
  // keeps rule 6 of NOTES.md.
  finer = Choice { ..winner, decimals: sample.min_decimals }
  if sample.values.is_empty() { return finer }
  if not ranked.has(finer) or tells_more_apart(winner, finer, sample) { return winner }
  if not outlier_rows(winner, sample).has_all(outlier_rows(finer, sample)) { return winner }
  if tells_more_apart(best, finer, sample) and has_more_differing_pairs(best, finer, sample) {
    return winner
  }

  finer
}

// What a column gets if no format will do.
fn choice_for_tiny(sample: Sample) -> Choice? {
  usual = try sample.notations
    .filter(notation => notation is :compact | :metric)
    .map(notation => Choice { notation, scale: 0, decimals: 0, unit: sample.unit })
    .first_where(choice => choice.has_only_marks_and_zeros(sample))

  finer = Choice { ..usual, decimals: sample.min_decimals }
  gets_count = sample.min_decimals <= sample.width - 2
    and finer.has_only_marks_and_zeros(sample)
    and not tells_more_apart(usual, finer, sample)
  if gets_count { finer } else { usual }
}

fn Choice.has_only_marks_and_zeros(self, sample: Sample) -> Bool {
  @cells(sample).map(cell => cell.kind)
    == sample.values.map(value => if value == 0 { Kind.number } else { Kind.too_small })
}

fn pick_winner(sample: Sample, ordinary: [i128], best: Choice, ranked: [Choice]) -> Choice {
  usual = ranked.first_where(
    choice => not hides_ordinary(sample.values, ordinary, choice.cells(sample))
  ) else return best
  if has_more_differing_pairs(best, usual, sample) { best } else { usual }
}

fn outlier_rows(choice: Choice, sample: Sample) -> Set<Int> {
  var rows = Set<Int>()
  for row, cell in choice.cells(sample) {
    if cell.kind is :outlier { rows.add(row) }
  }

  rows
}

fn has_more_differing_pairs(a: Choice, b: Choice, sample: Sample) -> Bool {
  count_differing_pairs(a.cells(sample)) > count_differing_pairs(b.cells(sample))
}

fn tells_more_apart(a: Choice, b: Choice, sample: Sample) -> Bool {
  a.told_apart(sample.values, a.cells(sample)) > b.told_apart(sample.values, b.cells(sample))
}

fn check_choice(sample: Sample) {
  (fitted, best) = (sample.fit(), best_choice(sample))
  chosen = fitted.map(column => Choice {
    notation: column.format.notation,
    scale: column.format.scale,
    decimals: column.format.decimals,
    unit: sample.unit,
  })

  expect chosen == best
  expect fitted?.cells == best.map(choice => choice.cells(sample))
}

test "3,000 fixed clustered columns get the best format" {
  check_choice(Sample.clustered(u64(each(0..3000))))
}

test "every clustered column gets the best format" (seed: u64) {
  check_choice(Sample.clustered(seed))
}

test "300 fixed large columns get the best format" { check_choice(Sample.large(u64(each(0..300)))) }

test "every large column gets the best format" (seed: u64) { check_choice(Sample.large(seed)) }

test "1,000 fixed layered columns get the best format" {
  check_choice(Sample.layered(u64(each(0..1000))))
}

test "every layered column gets the best format" (seed: u64) { check_choice(Sample.layered(seed)) }

test "1,000 fixed lopsided columns get the best format" {
  check_choice(Sample.lopsided(u64(each(0..1000))))
}

test "every lopsided column gets the best format" (seed: u64) {
  check_choice(Sample.lopsided(seed))
}

test "5,000 fixed stepped columns get the best format" {
  check_choice(Sample.stepped(u64(each(0..5000))))
}

test "every stepped column gets the best format" (seed: u64) { check_choice(Sample.stepped(seed)) }

test "3,000 fixed columns of prices get the best format" {
  check_choice(Sample.priced(u64(each(0..3000))))
}

test "every column of prices gets the best format" (seed: u64) { check_choice(Sample.priced(seed)) }

test "3,000 fixed borderline columns get the best format" {
  check_choice(Sample.borderline(u64(each(0..3000))))
}

test "every borderline column gets the best format" (seed: u64) {
  check_choice(Sample.borderline(seed))
}

test "a column gets the best format, whichever far values come and go with a decimal" {
  hundredths: List<i128> = [99_96, 100_50, 999_60, 999_96, 1000_50, 9999_96, 5_000_000_000_00]
  far = hundredths + hundredths.map(size => -size)
  first = each(0..far.size)
  second = each(first..far.size)
  values: List<i128> = [110, 120, 130, 140, far[first], far[second], far[each(second..far.size)]]
  check_choice(Sample { values, unit: -2, width: each(4..=7), notations: [each(:plain, :grouped)] })
}

test "3,000 fixed tiny columns get the best format" {
  check_choice(Sample.tiny(u64(each(0..3000))))
}

test "every tiny column gets the best format" (seed: u64) { check_choice(Sample.tiny(seed)) }

test "every column with min_decimals gets the best format" (seed: u64) {
  check_choice(each(Shape.all).draw_with_min_decimals(seed))
}

// A slow test has only so many runs to share among its shapes. So each check below spends a test on
// just these, and the last test gives every shape a shorter turn.
const closely_searched: List<Shape> = [:clustered, :layered, :lopsided, :stepped]

// If any format tells every value apart, and hides none but those far beyond the rest, the column
// is accepted. No two values look alike, unless that format is sparse and the column's isn't. This
// doesn't go by the model's rules for choosing.
fn check_no_needless_loss(sample: Sample) {
  ordinary = ordinary_values(sample.values)
  different = Set.of(sample.values).size
  for choice in all_choices(sample) {
    cells = choice.cells(sample)
    var has_digits = false, is_fair = true
    for row, value in sample.values {
      if value != 0 and cells[row].kind is :number { has_digits = true }
      if cells[row].kind is :outlier and not choice.may_set_apart(value, ordinary) {
        is_fair = false
      }
    }

    if has_digits and is_fair and choice.told_apart(sample.values, cells) == different {
      column = sample.fit() else panic("a column that some format suits is accepted")
      if is_sparse(sample.values, cells) and not is_sparse(sample.values, column.cells) { continue }
      expect Set.of(column.cells.map(cell => cell.text)).size == different
      return
    }
  }
}

test "1,000 fixed columns lose no difference where a format keeps them all" {
  check_no_needless_loss(Sample.layered(u64(each(0..1000))))
}

test "no column loses a difference where a format keeps them all" (seed: u64) {
  check_no_needless_loss(each(closely_searched).draw(seed))
}

// A column is accepted if any format will do, or it's all too small for a ladder. If a format that
// will do shows a quarter of the nonzero rows as numbers, so does the column. This doesn't go by
// the model's comparison either.
fn check_not_blanked_out(sample: Sample) {
  ordinary = ordinary_values(sample.values)
  possible = all_choices(sample).filter_map(choice => {
    cells = choice.cells(sample)
    if choice.is_allowed(sample.values, ordinary, cells) { count_marks(cells) } else { none }
  })

  fitted = sample.fit()
  expect (fitted is none) == (possible.is_empty() and choice_for_tiny(sample) is none)

  most_marks = 3 * sample.values.count(value => value != 0) / 4
  if fitted is some(column) and possible.any(marks => marks <= most_marks) {
    expect count_marks(column.cells) <= most_marks
  }
}

fn count_marks(cells: [Cell]) -> Int { cells.count(cell => cell.kind is not :number) }

test "1,000 fixed columns show a quarter of their nonzero rows where a format can" {
  check_not_blanked_out(Sample.lopsided(u64(each(0..1000))))
}

test "every column shows a quarter of its nonzero rows where a format can" (seed: u64) {
  check_not_blanked_out(each(closely_searched).draw(seed))
}

test "min_decimals costs 1,000 fixed columns no difference, and blanks none out" {
  sample = Sample.priced(u64(each(0..1000)))
  check_no_needless_loss(sample)
  check_not_blanked_out(sample)
}

test "no shape of column loses a difference needlessly, or is blanked out" (seed: u64) {
  sample = each(Shape.all).draw(seed)
  check_no_needless_loss(sample)
  check_not_blanked_out(sample)
}

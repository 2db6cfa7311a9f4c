// A slow version of the choice, which writes the column out in every format and compares the text.
// It follows README.md, and shares no code with the package. against_model.tests uses it.

import narrow { Cell, Kind, Notation }
import ./samples { Sample, compact_letters, max_digits, prefix_letters, ten_to }

// A format for values that are counts of 10^`unit`.
pub data Choice { notation: Notation, scale: Int, decimals: Int, unit: Int }

fn Choice.first_place(self, value: i128) -> Int {
  if value == 0 { 0 } else { "{value.abs()}".size - 1 + @unit }
}

fn significant_digits(value: i128) -> Int { "{value.abs()}".trim_chars("0").size }

// The power of ten that the digit before the point stands for.
fn Choice.power(self, value: i128) -> Int {
  match @notation {
    :plain | :grouped | :prefix | :exponent => @scale
    :scientific => @first_place(value)
    :metric => @highest_step(value, lowest: -30, top: 30)
    :compact => @highest_step(value, lowest: 0, top: 12)
  }
}

fn Choice.highest_step(self, value: i128, lowest: Int, top: Int) -> Int {
  first_place = @first_place(value)
  var step = top
  while step > lowest and step > first_place { step -= 3 }
  step
}

fn Choice.rounded(self, value: i128) -> i128 {
  dropped = @power(value) - @decimals - @unit
  if dropped <= 0 { return value }
  if dropped > max_digits { return 0 }
  step = ten_to(dropped)
  value.sign() * ((value.abs() + step / 2) / step) * step
}

// A rounded value's digits, down to the last that's shown.
fn Choice.digits(self, rounded: i128) -> Text {
  if rounded == 0 { return "0" }
  dropped = @power(rounded) - @decimals - @unit
  if dropped < 0 { return "{rounded.abs()}" + "0".repeat(-dropped) }
  "{rounded.abs() / ten_to(dropped)}"
}

fn Choice.numeral(self, is_negative: Bool, unpadded: Str) -> Text {
  digits = unpadded.pad_start(@decimals + 1, '0')
  var point = digits.size - @decimals, text: Text = digits
  if @decimals > 0 { text.insert(point, ".") }
  while @notation is :grouped and point > 3 {
    point -= 3
    text.insert(point, ",")
  }

  if is_negative { "-{text}" } else { text }
}

// A number's suffix goes by what it rounds to, and a bound's by the value itself.
fn Choice.suffix(self, value: i128) -> Text {
  rounded = @rounded(value)
  power = @power(if rounded == 0 { value } else { rounded })
  match @notation {
    :plain | :grouped => ""
    :prefix | :metric => "{prefix_letters.char_list()[power / 3 + 10]}".trim()
    :compact => "{compact_letters.char_list()[power / 3]}".trim()
    :exponent | :scientific => "e{power}"
  }
}

pub fn Choice.cells(self, sample: Sample) -> List<Cell> {
  room = sample.values.map(value => @suffix(value).char_count()).max() else 0
  sample.values.map(value => {
    rounded = @rounded(value)
    suffix = @suffix(value).pad_end(room)
    if value != 0 and rounded == 0 {
      least = @numeral(value < 0, "1") + suffix
      bound = if value < 0 { ">{least}" } else { "<{least}" }
      return first_that_fits([bound, "~0", "~"], :too_small, sample.width) else panic("~ fits")
    }

    marks = if value < 0 { "<<<" } else { ">>>" }
    first_that_fits([@numeral(value < 0, @digits(rounded)) + suffix], :number, sample.width)
      else Cell { text: marks.first_bytes(sample.width).pad_start(sample.width), kind: :outlier }
  })
}

fn first_that_fits(texts: [Text], kind: Kind, width: Int) -> Cell? {
  text = try texts.first_where(text => text.char_count() <= width)
  Cell { text: text.pad_start(width), kind }
}

pub fn ordinary_values(values: [i128]) -> List<i128> {
  sizes = values.filter(value => value != 0).map(value => value.abs()).sorted()
  values.filter(value => value == 0 or value.abs() <= 10 * sizes[sizes.size / 2])
}

pub fn Choice.may_set_apart(self, value: i128, ordinary: [i128]) -> Bool {
  not ordinary.has(value) and match @notation {
    :plain | :grouped | :prefix | :exponent => true
    :scientific => false
    :metric => @first_place(@rounded(value)) >= 33
    :compact => @first_place(@rounded(value)) >= 15
  }
}

pub fn Choice.will_do(self, values: [i128], ordinary: [i128], cells: [Cell]) -> Bool {
  if @notation is :scientific { return cells.all(cell => cell.kind is :number) }
  var has_digits = false
  for row, value in values {
    if cells[row].kind is :outlier and not @may_set_apart(value, ordinary) { return false }
    if value != 0 and cells[row].kind is :number { has_digits = true }
  }

  has_digits or values.all(value => value == 0)
}

// The size of the largest value that's shown as a number.
fn largest_shown(values: [i128], cells: [Cell]) -> i128 {
  var largest: i128 = 0
  for row, value in values {
    if cells[row].kind is :number { largest = max(largest, value.abs()) }
  }

  largest
}

fn hides_ordinary(values: [i128], ordinary: [i128], cells: [Cell]) -> Bool {
  for row, value in values {
    if value != 0 and ordinary.has(value) and cells[row].kind is :number { return false }
  }

  true
}

fn count_differing_pairs(cells: [Cell]) -> Int {
  cells.sum(cell => cells.count(other => other.text != cell.text)) / 2
}

// The most rows that differ from each other both in their text and with one more decimal, whether
// or not that would fit. Each row joins a text to such a closer look, so that's the largest
// matching of the one to the other.
pub fn Choice.told_apart(self, values: [i128], cells: [Cell]) -> Int {
  finer = Choice { ..self, decimals: @decimals + 1 }
  var looks = Map<Text, List<Text>>()
  for row, value in values {
    looks.get_or_insert(cells[row].text, []).push("{value.sign()} {finer.rounded(value)}")
  }

  var matched = Map<Text, Text>()
  for text, _ in looks {
    var tried = Set<Text>()
    _ = find_match(text, looks, edit matched, edit tried)
  }

  matched.size
}

// Gives a text one of its looks, if that's free or the text that has it can take another.
fn find_match(
  text: Str,
  looks: Map<Text, List<Text>>,
  edit matched: Map<Text, Text>,
  edit tried: Set<Text>,
) -> Bool {
  for look in looks[text] {
    if tried.has(look) { continue }
    tried.add(look)
    if matched.get(look) is some(rival) and not find_match(rival, looks, edit matched, edit tried) {
      continue
    }

    matched[look] = text
    return true
  }

  false
}

// The criteria in README.md, in order. Less is better.
fn Choice.cost(self, sample: Sample, ordinary: [i128]) -> List<Int> {
  cells = @cells(sample)
  var rough = 0, lost = 0
  for row, value in sample.values {
    var kept = 0
    if value != 0 and cells[row].kind is :number {
      last_place = @power(@rounded(value)) - @decimals
      kept = min(@first_place(value) - last_place + 1, significant_digits(value))
      if kept < min(3, significant_digits(value)) { rough += 1 }
    }

    lost += significant_digits(value) - kept
  }

  largest = if hides_ordinary(sample.values, ordinary, cells) {
    largest_shown(sample.values, cells)
  } else {
    ordinary.map(value => value.abs()).max() else 0
  }

  [
    -@told_apart(sample.values, cells),
    cells.count(cell => cell.kind is :outlier),
    cells.count(cell => cell.kind is :too_small),
    rough,
    sample.notations.find(@notation) else panic("the notation is permitted"),
    Int(@scale != 0 and @notation is :plain | :grouped),
    lost,
    (@scale - @first_place(largest).floor_div(3) * 3).abs(),
    @decimals,
    @scale,
  ]
}

// Further from the values than this, a scale would make them all overflow or all round to zero.
fn scales(sample: Sample, notation: Notation) -> List<Int> {
  var found: List<Int> = [0]
  if notation is :scientific | :metric | :compact { return found }
  if notation is :prefix { return List.filled_by(21, at => 3 * at - 30) }
  for scale in sample.unit - sample.width..=sample.unit + max_digits + sample.width {
    if scale % 3 == 0 { found.push_unique(scale) }
  }

  found
}

pub fn all_choices(sample: Sample) -> List<Choice> {
  var choices = List<Choice>()
  for notation in sample.notations {
    for scale in scales(sample, notation) {
      for decimals in 0..sample.width {
        choices.push(Choice { notation, scale, decimals, unit: sample.unit })
      }
    }
  }

  choices
}

pub fn is_sparse(values: [i128], cells: [Cell]) -> Bool {
  zeros = values.count(value => value == 0)
  4 * (cells.count(cell => cell.kind is :number) - zeros) < values.size - zeros
}

// The formats that will do, without the sparse ones unless they're all sparse.
fn remaining_choices(sample: Sample) -> List<Choice> {
  ordinary = ordinary_values(sample.values)
  allowed = all_choices(sample)
    .filter(choice => choice.will_do(sample.values, ordinary, choice.cells(sample)))
  dense = allowed.filter(choice => not is_sparse(sample.values, choice.cells(sample)))
  if dense.is_empty() { allowed } else { dense }
}

// The remaining formats, best first.
fn ranked_choices(sample: Sample) -> List<Choice> {
  ordinary = ordinary_values(sample.values)
  remaining_choices(sample)
    .map(choice => (choice.cost(sample, ordinary), choice))
    .sorted_by(entry => entry.0)
    .map(entry => entry.1)
}

// The format that a column should get, or none if it should be refused.
pub fn best_choice(sample: Sample) -> Choice? {
  ranked = ranked_choices(sample)
  if ranked.is_empty() {
    return tiny_with_min_decimals(sample, try choice_for_tiny(sample))
  }

  winner_with_min_decimals(sample, pick_winner(sample, ranked), ranked)
}

// The first, unless it hides the ordinary values and makes no more pairs differ by doing so.
fn pick_winner(sample: Sample, ranked: [Choice]) -> Choice {
  (best, ordinary) = (ranked[0], ordinary_values(sample.values))
  usual = ranked.first_where(
    choice => not hides_ordinary(sample.values, ordinary, choice.cells(sample))
  ) else return best
  if has_more_differing_pairs(best, usual, sample) { best } else { usual }
}

// The winner gets `min_decimals` if it's then still among the remaining formats, sets no other
// value apart and keeps rule 6 of NOTES.md.
fn winner_with_min_decimals(sample: Sample, winner: Choice, ranked: [Choice]) -> Choice {
  if winner.scale != 0 or winner.notation is :exponent | :scientific { return winner }
  if winner.decimals >= sample.min_decimals { return winner }

  (best, finer) = (ranked[0], Choice { ..winner, decimals: sample.min_decimals })
  if sample.values.is_empty() { return finer }
  if not ranked.has(finer) or tells_more_apart(winner, finer, sample) { return winner }
  if not outlier_rows(winner, sample).has_all(outlier_rows(finer, sample)) { return winner }
  if tells_more_apart(best, finer, sample) and has_more_differing_pairs(best, finer, sample) {
    return winner
  }

  finer
}

// What a column gets if no format will do.
pub fn choice_for_tiny(sample: Sample) -> Choice? {
  sample.notations
    .filter(notation => notation is :compact | :metric)
    .map(notation => Choice { notation, scale: 0, decimals: 0, unit: sample.unit })
    .first_where(choice => choice.has_only_marks_and_zeros(sample))
}

fn tiny_with_min_decimals(sample: Sample, usual: Choice) -> Choice {
  finer = Choice { ..usual, decimals: sample.min_decimals }
  gets_them = sample.min_decimals <= sample.width - 2
    and finer.has_only_marks_and_zeros(sample)
    and not tells_more_apart(usual, finer, sample)
  if gets_them { finer } else { usual }
}

fn Choice.has_only_marks_and_zeros(self, sample: Sample) -> Bool {
  @cells(sample).map(cell => cell.kind)
    == sample.values.map(value => if value == 0 { Kind.number } else { Kind.too_small })
}

fn outlier_rows(choice: Choice, sample: Sample) -> Set<Int> {
  var rows = Set<Int>()
  for row, cell in choice.cells(sample) {
    if cell.kind is :outlier { rows.add(row) }
  }

  rows
}

fn has_more_differing_pairs(a: Choice, b: Choice, sample: Sample) -> Bool {
  count_differing_pairs(a.cells(sample)) > count_differing_pairs(b.cells(sample))
}

fn tells_more_apart(a: Choice, b: Choice, sample: Sample) -> Bool {
  a.told_apart(sample.values, a.cells(sample)) > b.told_apart(sample.values, b.cells(sample))
}

// A slow version of the choice, which writes the column out in every format and compares the text.
// It shows that the package's search never skips a format that would have won.

import narrow { Cell, Kind, Notation }
import ./samples { Sample, prefix_letters, ten_to }

data Choice { notation: Notation, scale: Int, decimals: Int }

fn nearest(value: i128, place: Int) -> i128 {
  step = ten_to(place)
  value.sign() * ((value.abs() + step / 2) / step) * step
}

fn first_place(value: i128) -> Int {
  if value == 0 { 0 } else { "{value.abs()}".size - 23 }
}

fn significant_digits(value: i128) -> Int { "{value.abs()}".trim_chars("0").size }

// The power of ten that the digit before the point stands for.
fn Choice.power(self, value: i128) -> Int {
  if @notation is :scientific { first_place(value) } else { @scale }
}

fn Choice.rounded(self, value: i128) -> i128 { nearest(value, @power(value) - @decimals) }

// The sign, digits, commas and point of a rounded value.
fn Choice.numeral(self, rounded: i128) -> Text {
  digits = "{rounded.abs() / ten_to(@power(rounded) - @decimals)}".pad_start(@decimals + 1, '0')
  var point = digits.size - @decimals, text: Text = digits
  if @decimals > 0 { text.insert(point, ".") }
  while @notation is :grouped and point > 3 {
    point -= 3
    text.insert(point, ",")
  }

  if rounded < 0 { "-{text}" } else { text }
}

fn Choice.suffix(self, rounded: i128) -> Text {
  match @notation {
    :plain | :grouped => ""
    :prefix => "{prefix_letters.char_list()[@scale / 3 + 10]}".trim()
    :exponent | :scientific => "e{@power(rounded)}"
  }
}

fn Choice.cells(self, sample: Sample) -> List<Cell> {
  room = sample.values.map(value => @suffix(@rounded(value)).char_count()).max() else 0
  sample.values.map(value => {
    rounded = @rounded(value)
    suffix = @suffix(rounded).pad_end(room)
    if value != 0 and rounded == 0 {
      least = @numeral(value.sign() * ten_to(@scale - @decimals)) + suffix
      bound = if value < 0 { ">{least}" } else { "<{least}" }
      return first_that_fits([bound, "~0", "~"], :too_small, sample.width) else panic("~ fits")
    }

    marks = if value < 0 { "<<<" } else { ">>>" }
    first_that_fits([@numeral(rounded) + suffix], :number, sample.width)
      else Cell { text: marks.first_bytes(sample.width).pad_start(sample.width), kind: :outlier }
  })
}

fn first_that_fits(texts: [Text], kind: Kind, width: Int) -> Cell? {
  text = try texts.first_where(text => text.char_count() <= width)
  Cell { text: text.pad_start(width), kind }
}

fn ordinary_values(values: [i128]) -> List<i128> {
  sizes = values.filter(value => value != 0).map(value => value.abs()).sorted()
  values.filter(value => value == 0 or value.abs() <= 10 * sizes[sizes.size / 2])
}

fn Choice.is_allowed(self, values: [i128], cells: [Cell]) -> Bool {
  if @notation is :scientific { return cells.all(cell => cell.kind is :number) }
  ordinary = ordinary_values(values)
  largest = ordinary.map(value => value.abs()).max()
  for row, value in values {
    if ordinary.has(value) and cells[row].kind is :outlier { return false }
    if largest == value.abs() and cells[row].kind is :too_small { return false }
  }

  true
}

// The cells as a reader sees them who takes ~0 to be of either sign, and so to be like <0.01.
fn blurred(cells: [Cell]) -> List<Cell> {
  signless = cells.first_where(cell => cell.text.contains("~")) else return copy cells
  cells.map(cell => if cell.kind is :too_small { signless } else { cell })
}

// Builds every set of rows that can all be told apart, and returns the size of the largest.
fn Choice.told_apart(self, values: [i128], cells: [Cell]) -> Int {
  finer = Choice { ..self, decimals: @decimals + 1 }
  closer_look = values.map(value => (value.sign(), finer.rounded(value)))
  var sets: List<List<Int>> = [[]]
  for a in 0..values.size {
    joinable = sets.filter(rows => rows.all(b => {
      is_set_apart = cells[a].kind is :outlier or cells[b].kind is :outlier
      cells[a].text != cells[b].text and (is_set_apart or closer_look[a] != closer_look[b])
    }))

    sets += joinable.map(rows => rows + [a])
  }

  sets.map(rows => rows.size).max() else panic("the empty set is there")
}

// The criteria in README.md, in order. Less is better.
fn Choice.cost(self, sample: Sample, preference: Int) -> List<Int>? {
  cells = @cells(sample)
  if not @is_allowed(sample.values, cells) { return none }

  var rough = 0, lost = 0
  for row, value in sample.values {
    var kept = 0
    if value != 0 and cells[row].kind is :number {
      last_place = @power(@rounded(value)) - @decimals
      kept = min(first_place(value) - last_place + 1, significant_digits(value))
      if kept < min(3, significant_digits(value)) { rough += 1 }
    }

    lost += significant_digits(value) - kept
  }

  largest = ordinary_values(sample.values).map(value => value.abs()).max() else 0
  [
    -@told_apart(sample.values, cells),
    -@told_apart(sample.values, blurred(cells)),
    cells.count(cell => cell.kind is :outlier),
    cells.count(cell => cell.kind is :too_small),
    rough,
    preference,
    Int(@scale != 0 and @notation is :plain | :grouped),
    lost,
    (@scale - first_place(largest).floor_div(3) * 3).abs(),
    @decimals,
    @scale,
  ]
}

fn best_choice(sample: Sample) -> Choice? {
  var ranked = List<(List<Int>, Choice)>()
  for preference, notation in sample.notations {
    for scale in -12..=15 by 3 {
      if notation is :scientific and scale != 0 { continue }
      for decimals in 0..sample.width {
        choice = Choice { notation, scale, decimals }
        if choice.cost(sample, preference) is some(cost) { ranked.push((cost, choice)) }
      }
    }
  }

  (try ranked.min_by(entry => entry.0)).1
}

fn check_choice(sample: Sample) {
  (fitted, best) = (sample.fit(), best_choice(sample))
  chosen = fitted.map(column => Choice {
    notation: column.format.notation,
    scale: column.format.scale,
    decimals: column.format.decimals,
  })

  expect chosen == best
  expect fitted?.cells == best.map(choice => choice.cells(sample))
}

test "3,000 fixed columns get the best format" { check_choice(Sample.new(u64(each(0..3000)))) }

test "every column gets the best format" (seed: u64) { check_choice(Sample.new(seed)) }

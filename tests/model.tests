// A slow version of the choice, which tries every format in plain integers. It shows that the
// package's search never skips a format that would have won.

import narrow { Notation }
import ./samples { Sample, ten_to }

data Choice { notation: Notation, scale: Int, decimals: Int }

type Display = amount(i128) | tiny | high | low

fn nearest(value: i128, place: Int) -> i128 {
  step = ten_to(place)
  value.sign() * ((value.abs() + step / 2) / step) * step
}

fn first_place(value: i128) -> Int {
  if value == 0 { 0 } else { "{value.abs()}".size - 23 }
}

fn significant_digits(value: i128) -> Int { "{value.abs()}".trim_chars("0").size }

// The power of ten that the digit before the point stands for.
fn Choice.power(self, value: i128) -> Int {
  if @notation is :scientific { first_place(value) } else { @scale }
}

fn Choice.rounded(self, value: i128) -> i128 { nearest(value, @power(value) - @decimals) }

// How many characters the digits need, and how many the prefix or exponent does.
fn Choice.sizes(self, value: i128) -> (Int, Int) {
  rounded = @rounded(value)
  power = @power(rounded)
  whole = "{rounded.abs() / ten_to(power)}"
  commas = if @notation is :grouped { whole.bytes.chunks(3).count() - 1 } else { 0 }
  suffix = match @notation {
    :plain | :grouped => 0
    :prefix => Int(power != 0)
    :exponent | :scientific => "e{power}".size
  }

  (Int(rounded < 0) + whole.size + commas + Int(@decimals > 0) + @decimals, suffix)
}

fn Choice.displays(self, sample: Sample) -> List<Display> {
  suffix = sample.values.map(value => @sizes(value).1).max() else 0
  sample.values.map(value => {
    if value != 0 and @rounded(value) == 0 { return Display.tiny }
    if @sizes(value).0 + suffix <= sample.width { return Display.amount(@rounded(value)) }
    if value < 0 { Display.low } else { Display.high }
  })
}

fn ordinary_values(values: [i128]) -> List<i128> {
  sizes = values.filter(value => value != 0).map(value => value.abs()).sorted()
  values.filter(value => value == 0 or value.abs() <= 10 * sizes[sizes.size / 2])
}

fn Choice.is_allowed(self, values: [i128], displays: [Display]) -> Bool {
  if @notation is :scientific { return displays.all(display => display is :amount(_)) }
  ordinary = ordinary_values(values)
  largest = ordinary.map(value => value.abs()).max()
  for row, value in values {
    if ordinary.has(value) and displays[row] is :high | :low { return false }
    if largest == value.abs() and displays[row] is :tiny { return false }
  }

  true
}

// Builds every set of rows that can all be told apart, and returns the size of the largest.
fn Choice.told_apart(self, values: [i128], displays: [Display]) -> Int {
  finer = Choice { ..self, decimals: @decimals + 1 }
  closer_look = values.map(value => finer.rounded(value))
  var sets: List<List<Int>> = [[]]
  for a in 0..values.size {
    joinable = sets.filter(rows => rows.all(b => {
      if values[a].sign() != values[b].sign() { return true }
      is_set_apart = displays[a] is :high | :low or displays[b] is :high | :low
      displays[a] != displays[b] and (is_set_apart or closer_look[a] != closer_look[b])
    }))

    sets += joinable.map(rows => rows + [a])
  }

  sets.map(rows => rows.size).max() else panic("the empty set is there")
}

// The criteria in README.md, in order. Less is better.
fn Choice.cost(self, sample: Sample, preference: Int) -> List<Int>? {
  displays = @displays(sample)
  if not @is_allowed(sample.values, displays) { return none }

  var rough = 0, lost = 0
  for row, value in sample.values {
    var kept = 0
    if value != 0 and displays[row] is :amount(amount) {
      kept = min(first_place(value) - @power(amount) + @decimals + 1, significant_digits(value))
      if kept < min(3, significant_digits(value)) { rough += 1 }
    }

    lost += significant_digits(value) - kept
  }

  largest = ordinary_values(sample.values).map(value => value.abs()).max() else 0
  [
    -@told_apart(sample.values, displays),
    displays.count(display => display is :high | :low),
    displays.count(display => display is :tiny),
    rough,
    preference,
    Int(@scale != 0 and @notation is :plain | :grouped),
    lost,
    (@scale - first_place(largest).floor_div(3) * 3).abs(),
    @decimals,
    @scale,
  ]
}

fn best_choice(sample: Sample) -> Choice? {
  var ranked = List<(List<Int>, Choice)>()
  for preference, notation in sample.notations {
    for scale in -12..=15 by 3 {
      if notation is :scientific and scale != 0 { continue }
      for decimals in 0..sample.width {
        choice = Choice { notation, scale, decimals }
        if choice.cost(sample, preference) is some(cost) { ranked.push((cost, choice)) }
      }
    }
  }

  (try ranked.min_by(entry => entry.0)).1
}

fn check_choice(sample: Sample) {
  chosen = sample.fit().map(column => Choice {
    notation: column.format.notation,
    scale: column.format.scale,
    decimals: column.format.decimals,
  })

  expect chosen == best_choice(sample)
}

test "3,000 fixed columns get the best format" { check_choice(Sample.new(u64(each(0..3000)))) }

test "every column gets the best format" (seed: u64) { check_choice(Sample.new(seed)) }

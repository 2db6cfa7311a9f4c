// Random columns for the tests in this folder. Each value is a count of a power of ten, so that
// the tests can work in plain integers, and share no arithmetic with the package.

import decimal { Unbounded }
import narrow { Column, Notation }
import random

// The SI prefixes, from 10^-30 to 10^30.
pub const prefix_letters = "qryzafpnµm kMGTPEZYRQ"

// The suffixes of compact notation, from 10^0 to 10^12.
pub const compact_letters = " KMBT"

// The values are counts of 10^`unit`, and have at most `max_digits` digits.
pub data Sample {
  values: List<i128>,
  unit: Int,
  width: Int,
  notations: List<Notation>,
  min_decimals: Int = 0,
}

pub const max_digits = 36

pub fn ten_to(power: Int) -> i128 {
  require power >= 0

  var amount: i128 = 1
  for _ in 0..power { amount *= 10 }
  amount
}

// Every kind of column. The function that draws each one says what it's like.
pub type Shape = clustered | large | layered | lopsided | stepped | priced | borderline | tiny

pub fn Shape.draw(self, seed: u64) -> Sample {
  match self {
    :clustered => Sample.clustered(seed)
    :large => Sample.large(seed)
    :layered => Sample.layered(seed)
    :lopsided => Sample.lopsided(seed)
    :stepped => Sample.stepped(seed)
    :priced => Sample.priced(seed)
    :borderline => Sample.borderline(seed)
    :tiny => Sample.tiny(seed)
  }
}

// The same column, with a `min_decimals` that may be more than its width.
pub fn Shape.draw_with_min_decimals(self, seed: u64) -> Sample {
  sample = @draw(seed)
  var rng = random.new(~seed)
  Sample { ..sample, min_decimals: 1 + rng.below(sample.width + 1) }
}

// The values cluster around a number that's often on the edge of a carry or a tie, with some
// strays. There are up to 8 of them, in a width of up to 9.
pub fn Sample.clustered(seed: u64) -> Sample {
  var rng = random.new(seed)
  centers = [0, 95, 1_000, 9_995, 14_999, 50_000, 99_995, rng.below(100_000)]
  center = centers[rng.below(centers.size)]
  power = rng.below(15)
  negatives_in_three = rng.below(4)

  var values = List<i128>()
  for _ in 0..rng.below(9) {
    size = match rng.below(8) {
      0 => i128(0)
      1 => rng.below(100_000) * ten_to(rng.below(15))
      2 => center * ten_to(rng.below(15))
      3 => rng.below(100_000) * ten_to(power)
      else => (center + rng.below(12) - 5) * ten_to(power)
    }

    values.push(with_some_sign(edit rng, size, negatives_in_three))
  }

  notations = some_notations(edit rng, at_most: 3)
  Sample { values, unit: -7, width: 1 + rng.below(9), notations }
}

// Up to 60 values of up to 19 digits, in a width of up to 24. They're often near the first or last
// prefix, or where an exponent gets longer, and some have a share of tiny or vast values.
pub fn Sample.large(seed: u64) -> Sample {
  var rng = random.new(seed)
  digits = 1 + rng.below(18)
  centers = [ten_to(digits) - 5, 5 * ten_to(digits - 1), i128(rng.below(10.pow(digits)))]
  center = centers[rng.below(centers.size)]
  spread = 10.pow(1 + rng.below(digits))
  power = rng.below(max_digits - digits)
  negatives_in_three = rng.below(4)
  strays_in_eight = rng.below(5)

  var values = List<i128>()
  for _ in 0..1 + rng.below(if rng.below(2) == 0 { 6 } else { 60 }) {
    size = if rng.below(8) < strays_in_eight {
      rng.below(10.pow(rng.below(digits + 1))) * ten_to(rng.below(max_digits - digits))
    } else {
      (center + rng.below(spread) - spread / 2) * ten_to(power)
    }

    values.push(with_some_sign(edit rng, size, negatives_in_three))
  }

  edges = [-1000, -100, -33, -30, -10, 0, 10, 30, 33, 100, 1000, rng.below(81) - 40]
  magnitude = edges[rng.below(edges.size)] + rng.below(9) - 4
  notations = some_notations(edit rng, at_most: Notation.all.size)
  Sample { values, unit: magnitude - digits - power, width: 1 + rng.below(24), notations }
}

// Two to four groups of values, each of its own size, in which a value is often repeated.
pub fn Sample.layered(seed: u64) -> Sample {
  var rng = random.new(seed)
  negatives_in_three = rng.below(4)

  var values = List<i128>()
  for _ in 0..2 + rng.below(3) {
    least = 1 + rng.below(10.pow(rng.below(5)))
    spread = 1 + rng.below(4)
    power = rng.below(30)
    for _ in 0..1 + rng.below(8) {
      size = (least + rng.below(spread)) * ten_to(power)
      values.push(with_some_sign(edit rng, size, negatives_in_three))
    }
  }

  notations = some_notations(edit rng, at_most: 2)
  Sample { values, unit: -rng.below(50), width: 1 + rng.below(9), notations }
}

// Up to 30 rows of much the same value, with a few strays that are near it or far to either side.
// The strays are often about a quarter of the nonzero rows, and half of the columns have zeros too.
pub fn Sample.lopsided(seed: u64) -> Sample {
  var rng = random.new(seed)
  least = 1 + rng.below(10.pow(rng.below(4)))
  spread = 1 + rng.below(3)
  power = 6 + rng.below(3)
  reach = 1 + rng.below(14)
  negatives_in_three = rng.below(4)

  var sizes = List<i128>()
  for _ in 0..1 + rng.below(30) { sizes.push((least + rng.below(spread)) * ten_to(power)) }
  for _ in 0..1 + rng.below(10) {
    distances = [-6, 0, rng.below(reach), reach, reach]
    sizes.push(least * (1 + rng.below(12)) * ten_to(power + distances[rng.below(distances.size)]))
  }

  if rng.below(2) == 0 { sizes.grow_by(1 + rng.below(20), 0) }
  values = sizes.map(size => with_some_sign(edit rng, size, negatives_in_three))
  notations = some_notations(edit rng, at_most: 2)
  Sample { values, unit: -rng.below(50), width: 1 + rng.below(9), notations }
}

// Up to 10 values, with a ladder among the notations. They're on the steps around the bare one or
// an end of a ladder, and many are about to round up to the next. Some are zero or far smaller.
pub fn Sample.stepped(seed: u64) -> Sample {
  var rng = random.new(seed)
  steps = 1 + rng.below(6)
  negatives_in_three = rng.below(4)

  var values = List<i128>()
  for _ in 0..1 + rng.below(10) {
    step = 12 + 3 * rng.below(steps)
    size = match rng.below(8) {
      0 => rng.below(3) * ten_to(rng.below(12))
      1..=3 => ten_to(step + 3) - rng.below(8) * ten_to(step - rng.below(5))
      else => (1 + rng.below(10.pow(1 + rng.below(3)))) * ten_to(step - rng.below(2))
    }

    values.push(with_some_sign(edit rng, size, negatives_in_three))
  }

  notations = notations_with_ladder(edit rng, others_one_in: 3)
  landmarks = if notations.has(:metric) { [-30, 0, 30] } else { [0, 3, 12] }
  first_step = landmarks[rng.below(landmarks.size)] - 3 * rng.below(steps + 1)
  Sample { values, unit: first_step - 12, width: 1 + rng.below(10), notations }
}

// Short prices, some repeated, with a least count of decimals that there's often no room for. Some
// strays are tiny, and some just fit the width, with no scale or on the top step of a ladder.
pub fn Sample.priced(seed: u64) -> Sample {
  var rng = random.new(seed)
  width = 3 + rng.below(7)
  negatives_in_three = rng.below(3)

  var values = List<i128>()
  for _ in 0..1 + rng.below(6) {
    size = match rng.below(8) {
      0 | 1 => rng.below(10) * ten_to(rng.below(9))
      2 | 3 => (1 + rng.below(9)) * ten_to(8 + width - rng.below(3))
      4 => (1 + rng.below(9)) * ten_to(19 + width - rng.below(3))
      else => (1 + rng.below(20)) * ten_to(9 - rng.below(2))
    }

    for _ in 0..1 + rng.below(1 + rng.below(8)) {
      values.push(with_some_sign(edit rng, size, negatives_in_three))
    }
  }

  notations = some_notations(edit rng, at_most: 2)
  Sample { values, unit: -9, width, notations, min_decimals: 1 + rng.below(4) }
}

// A few short values, and some far beyond them that are close to where rounding adds a digit, so
// that one may fit while the next doesn't. That's sometimes at the top of a ladder, and some
// columns have a vast value too.
pub fn Sample.borderline(seed: u64) -> Sample {
  var rng = random.new(seed)
  negatives_in_two = rng.below(3)
  carry = 10 + rng.below(5)
  tie = carry - 2 - rng.below(5)
  nudge = ten_to(tie - 1 - rng.below(3))

  var values = List<i128>()
  for _ in 0..3 + rng.below(5) { values.push((1 + rng.below(40)) * ten_to(8 - rng.below(2))) }

  sign = if rng.below(2) < negatives_in_two { -1 } else { 1 }
  for _ in 0..2 + rng.below(2) {
    values.push(sign * (ten_to(carry) - 5 * ten_to(tie) + (rng.below(13) - 6) * nudge))
  }

  if rng.below(3) == 0 { values.push(sign * ten_to(carry + rng.below(15))) }

  units = [-8, -8, -rng.below(15), 15 - carry, 33 - carry]
  notations = some_notations(edit rng, at_most: 2)
  width = carry - tie + rng.below(3)
  Sample { values, unit: units[rng.below(units.size)], width, notations }
}

// Up to 5 values that are zero or under the lowest step of a ladder, which is among the notations.
// Some would show with a few decimals, or round to 1, and half of the columns have a count.
pub fn Sample.tiny(seed: u64) -> Sample {
  var rng = random.new(seed)
  width = 1 + rng.below(8)
  negatives_in_three = rng.below(4)
  most_digits = 1 + rng.below(10)

  var values = List<i128>()
  for _ in 0..1 + rng.below(5) {
    leads = [0, 0, 49, 50, 1 + rng.below(99)]
    size = leads[rng.below(leads.size)] * ten_to(rng.below(most_digits))
    values.push(with_some_sign(edit rng, size, negatives_in_three))
  }

  notations = notations_with_ladder(edit rng, others_one_in: 2)
  unit = if rng.below(2) == 0 { -11 } else { -41 }
  Sample { values, unit, width, notations, min_decimals: rng.below(2) * rng.below(width + 1) }
}

fn with_some_sign(edit rng: random.Rng, size: i128, negatives_in_three: Int) -> i128 {
  if rng.below(3) < negatives_in_three { -size } else { size }
}

fn some_notations(edit rng: random.Rng, at_most: Int) -> List<Notation> {
  var notations: List<Notation> = Notation.all
  rng.shuffle(edit notations)
  notations.truncate(1 + rng.below(at_most))
  notations
}

// A ladder, which one time in `others_one_in` has up to two other notations beside it.
fn notations_with_ladder(edit rng: random.Rng, others_one_in: Int) -> List<Notation> {
  has_others = rng.below(others_one_in) == 0
  var notations = if has_others { some_notations(edit rng, at_most: 2) } else { List() }
  notations.push_unique(if rng.below(2) == 0 { :metric } else { :compact })
  rng.shuffle(edit notations)
  notations
}

pub fn Sample.fit(self) -> Column? {
  values = @values.map(value => Unbounded.read("{value}e{@unit}") else panic("it's a number"))
  narrow.fit(values, @width, @notations, @min_decimals) catch :too_narrow(_) { return none }
}

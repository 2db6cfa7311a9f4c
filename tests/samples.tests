// Random columns for the tests in this folder. Each value is a count of 10^-22, so that the tests
// can work in plain integers, and share no arithmetic with the package.

import decimal { Unbounded }
import narrow { Column, Notation }
import random

const places = 22

// The SI prefixes, from 10^-30 to 10^30.
pub const prefix_letters = "qryzafpnµm kMGTPEZYRQ"

pub data Sample { values: List<i128>, width: Int, notations: List<Notation> }

// 10^`power`, as a sample would hold it.
pub fn ten_to(power: Int) -> i128 {
  require power >= -places

  var amount: i128 = 1
  for _ in -places..power { amount *= 10 }
  amount
}

// The values cluster around a number that's often on the edge of a carry or a tie, with some
// strays.
pub fn Sample.new(seed: u64) -> Sample {
  var rng = random.new(seed)
  centers = [0, 95, 1_000, 9_995, 14_999, 50_000, 99_995, rng.below(100_000)]
  center = centers[rng.below(centers.size)]
  power = rng.below(15) - 7
  negatives_in_three = rng.below(4)

  var values = List<i128>()
  for _ in 0..rng.below(9) {
    size = match rng.below(8) {
      0 => i128(0)
      1 => rng.below(100_000) * ten_to(rng.below(15) - 7)
      2 => center * ten_to(rng.below(15) - 7)
      3 => rng.below(100_000) * ten_to(power)
      else => (center + rng.below(12) - 5) * ten_to(power)
    }

    values.push(if rng.below(3) < negatives_in_three { -size } else { size })
  }

  var notations: List<Notation> = Notation.all
  rng.shuffle(edit notations)
  notations.truncate(1 + rng.below(3))
  Sample { values, width: 1 + rng.below(9), notations }
}

pub fn Sample.fit(self) -> Column? {
  values = @values.map(value => Unbounded.read("{value}e-{places}") else panic("it's a number"))
  narrow.fit(values, @width, @notations) catch :too_narrow(_) { return none }
}

// Measures how well a format suits a column, so that formats can be compared.

import ./cells { Format, Reading }
import ./number { Number }

// A value that's rounded to fewer significant digits than this is only roughly shown.
const enough_digits = 3

// What a format does to a column's rows.
pub data Score {
  told_apart: Int = 0,  // The size of the largest set of rows that can all be told apart.
  // The same, for a reader who takes ~0 to be of either sign, and so can't tell it from <0.01.
  clearly_apart: Int = 0,
  outliers: Int = 0,
  too_small: Int = 0,
  rough: Int = 0,
  digits_lost: Int = 0,  // Significant digits that aren't shown, over all rows.
}

// The values are in ascending order.
pub fn Score.of(format: Format, values: [Number]) -> Score {
  signless = count_signless_marks(format, values)
  score = tally(format, values, are_tiny_values_alike: signless == 2)
  stricter = if signless == 1 { tally(format, values, are_tiny_values_alike: true) } else { score }
  Score { ..score, clearly_apart: stricter.told_apart }
}

// If there are too-small values on both sides of zero, how many of the two sides are marked ~0.
pub fn count_signless_marks(format: Format, ascending: [Number]) -> Int {
  negative = ascending[..ascending.partition_point(value => value.is_negative)]
  positive = ascending[ascending.partition_point(value => value.sign() <= 0)..]
  nearest = negative.last_items(1) + positive.first_items(1)
  if nearest.count(value => format.reading(value) is :too_small) < 2 { return 0 }
  nearest.count(value => not format.has_room_for_bound(value.is_negative))
}

fn tally(format: Format, values: [Number], are_tiny_values_alike: Bool) -> Score {
  var score = Score {}, last_counted: Row? = none, has_counted_tiny = false
  for value in values {
    row = Row { value, reading: format.reading(value) }
    score.add_losses(row)
    if last_counted is some(last) and not are_told_apart(format, last, row) { continue }
    if row.reading is :too_small {
      // A zero may lie between the two marks, so it isn't enough to look at the last row counted.
      if are_tiny_values_alike and has_counted_tiny { continue }
      has_counted_tiny = true
    }

    score.told_apart += 1
    last_counted = row
  }

  score
}

type Row { value: read Number, reading: Reading }

fn Score.add_losses(edit self, row: Row) {
  if row.value.is_zero() { return }
  var lost: Int = row.value.digits.size
  match row.reading {
    :outlier => @outliers += 1
    :too_small => @too_small += 1
    :number(rounded) => {
      lost = max(rounded.exponent - row.value.exponent, 0)
      if lost > 0 and row.value.digits.size - lost < enough_digits { @rough += 1 }
    }
  }

  @digits_lost += lost
}

fn are_told_apart(format: Format, a: Row, b: Row) -> Bool {
  if a.value.sign() != b.value.sign() { return true }
  if a.reading == b.reading { return false }
  if a.reading is :outlier or b.reading is :outlier { return true }

  // A difference that one more decimal would hide is an accident of rounding. If it counted,
  // 1.4999999 and 1.5000001 would be shown as 1 and 2. Without it, more decimals never score worse.
  finer = format.with_decimals(format.decimals + 1)
  finer.round(a.value) != finer.round(b.value)
}

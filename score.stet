// Measures how well a format suits a column, so that formats can be compared.

import ./bands { Bands }
import ./cells { Format, Reading }
import ./number { Number }

// A value that's rounded to fewer significant digits than this is only roughly shown.
const enough_digits = 3

// What a format does to a column's rows.
pub data Score {
  is_sparse: Bool = false,
  told_apart: Int = 0,  // The size of the largest set of rows that can all be told apart.
  outliers: Int = 0,
  too_small: Int = 0,
  rough: Int = 0,
  digits_kept: Int = 0,  // Significant digits that aren't rounded away, over all rows.
}

pub fn Score.of(format: Format, ascending: [Number]) -> Score {
  bands = Bands.of(format, ascending)
  are_tiny_values_alike = bands.merges_signs(format)
  var score = Score {
    is_sparse: bands.is_sparse(),
    outliers: bands.count_outliers(),
    too_small: bands.count_too_small(),
  }

  var last_counted: Row? = none, has_counted_tiny = false

  // One row stands for a band whose cells are all alike. It's the one that's farthest from the
  // numbers, and so the easiest to tell from them.
  for values in [
    bands.far_below.first_items(1),
    bands.negative,
    bands.tiny_negative.last_items(1),
    bands.zeros.first_items(1),
    bands.tiny_positive.first_items(1),
    bands.positive,
    bands.far_above.last_items(1),
  ] {
    for value in values {
      row = Row { value, reading: format.reading(value) }
      score.add_digits(row)
      if last_counted is some(last) and not are_told_apart(format, last, row) { continue }
      if row.reading is :too_small {
        // A zero may lie between the two marks, so the last row counted isn't enough to go by.
        if are_tiny_values_alike and has_counted_tiny { continue }
        has_counted_tiny = true
      }

      score.told_apart += 1
      last_counted = row
    }
  }

  score
}

// A format, and how many of a column's values it tells apart.
pub data Scored { format: Format, told_apart: Int }

pub fn Scored.of(format: Format, ascending: [Number]) -> Scored {
  Scored { format, told_apart: Score.of(format, ascending).told_apart }
}

type Row { value: read Number, reading: Reading }

fn Score.add_digits(edit self, row: Row) {
  :number(rounded) = row.reading else return
  if row.value.is_zero() { return }
  lost = max(rounded.exponent - row.value.exponent, 0)
  kept = row.value.digits.size - lost
  if lost > 0 and kept < enough_digits { @rough += 1 }
  @digits_kept += kept
}

fn are_told_apart(format: Format, a: Row, b: Row) -> Bool {
  if a.value.sign() != b.value.sign() { return true }
  if a.reading == b.reading { return false }

  // This comes before rounding, which would write out every zero of 1e1000000.
  has_outlier = a.reading is :outlier or b.reading is :outlier
  if has_outlier and (a.value.magnitude() - b.value.magnitude()).abs() > 1 { return true }

  // A difference that one more decimal would hide is an accident of rounding. If it counted,
  // 1.4999999 and 1.5000001 would be shown as 1 and 2. Without it, more decimals never score worse.
  format.differ_with_another_decimal(a.value, b.value)
}

// Measures how well a format suits a column, so that formats can be compared.

import ./cells { Format, Reading }
import ./number { Number }

// A value that's rounded to fewer significant digits than this is only roughly shown.
const enough_digits = 3

// What a format does to a column's rows.
pub data Score {
  told_apart: Int = 0,  // The size of the largest set of rows that can all be told apart.
  outliers: Int = 0,
  too_small: Int = 0,
  rough: Int = 0,
  digits_lost: Int = 0,  // Significant digits that aren't shown, over all rows.
}

// The values are in ascending order.
pub fn Score.of(format: Format, values: [Number]) -> Score {
  var score = Score {}, last_counted: Row? = none
  for value in values {
    row = Row { value, reading: format.reading(value) }
    score.add_losses(row)
    if last_counted is some(last) and not are_told_apart(format, last, row) { continue }
    score.told_apart += 1
    last_counted = row
  }

  score
}

type Row { value: read Number, reading: Reading }

fn Score.add_losses(edit self, row: Row) {
  if row.value.is_zero() { return }
  var lost: Int = row.value.digits.size
  match row.reading {
    :outlier => @outliers += 1
    :too_small => @too_small += 1
    :number(rounded) => {
      lost = max(rounded.exponent - row.value.exponent, 0)
      if lost > 0 and row.value.digits.size - lost < enough_digits { @rough += 1 }
    }
  }

  @digits_lost += lost
}

fn are_told_apart(format: Format, a: Row, b: Row) -> Bool {
  if a.value.sign() != b.value.sign() { return true }
  if a.reading == b.reading { return false }
  if a.reading is :outlier or b.reading is :outlier { return true }

  // A difference that one more decimal would hide is an accident of rounding. If it counted,
  // 1.4999999 and 1.5000001 would be shown as 1 and 2. Without it, more decimals never score worse.
  finer = format.with_decimals(format.decimals + 1)
  finer.round(a.value) != finer.round(b.value)
}

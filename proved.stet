// The promises about order and about `min_decimals`, which compare two cells or two columns, and
// those about a ladder's steps. This file is only here for its proofs.

part proofs/order, proofs/steps

import decimal { Unbounded }
import ./cells { Cell, Format, Notation, Reading }
import ./ladder { Ladder, rounds_to_thousands }
import ./narrow { Decimals }
import ./reader { Figure, figure_in, looks_smaller, mark_in, rank }
import ./number { Number, adds_digit, larger_carries_too, length_bounds, rounds_to, size_bounds }

// In a column that `fit` returns, a larger value's text never reads as smaller than a lesser one's.
pub proof fn cells_keep_order(
  values: [Unbounded],
  width: Int,
  notations: [Notation],
  min_decimals: Decimals,
  low: Size,
  high: Size,
) {
  require low < values.size, high < values.size
  require Number.of(values[low]) returns _, Number.of(values[high]) returns _
  require is_at_most(Number.of(values[low]), Number.of(values[high]))

  claim if narrow.fit(values, width, notations, min_decimals) returns column {
    not looks_smaller(column.cells[high].text, column.cells[low].text, column.note)
  }

  if narrow.fit(values, width, notations, min_decimals) returns column {
    chosen_format_may_show(values, width, notations, min_decimals, low)
    chosen_format_may_show(values, width, notations, min_decimals, high)
    text_keeps_order(column.format, Number.of(values[low]), Number.of(values[high]))
  }
}

// A count of decimals never gets a column refused, and only adds decimals to its format. The column
// gets the whole count, or else is as it would be with none.
pub proof fn a_count_only_adds_decimals(
  values: [Unbounded],
  width: Int,
  notations: [Notation],
  min_decimals: Decimals,
) {
  claim if narrow.fit(values, width, notations) returns _ {
    not (narrow.fit(values, width, notations, min_decimals) fails _)
  }

  claim if narrow.fit(values, width, notations) returns before
      and narrow.fit(values, width, notations, min_decimals) returns after {
    (usual, format) = (before.format, after.format)
    is_left_alone = usual.scale != 0
      or usual.notation is :exponent | :scientific
      or usual.decimals >= min_decimals
    format.notation == usual.notation
      and format.scale == usual.scale
      and after.note == before.note
      and if is_left_alone or format.decimals != min_decimals {
        format == usual and after.cells == before.cells
      }
  }
}

// A count of decimals never sets apart a value that shows without it.
pub proof fn a_count_hides_no_value(
  values: [Unbounded],
  width: Int,
  notations: [Notation],
  min_decimals: Decimals,
  row: Size,
) {
  require row < values.size, Number.of(values[row]) returns _

  claim if narrow.fit(values, width, notations) returns before
      and narrow.fit(values, width, notations, min_decimals) returns after {
    after.cells[row].kind is not :outlier or before.cells[row].kind is :outlier
  }

  chosen_format_may_show(values, width, notations, 0, row)
  chosen_format_may_show(values, width, notations, min_decimals, row)
}

// A column in a notation with a ladder has no note, and every cell keeps to that ladder.
pub proof fn cells_keep_to_the_ladder(
  values: [Unbounded],
  width: Int,
  notations: [Notation],
  min_decimals: Decimals,
  row: Size,
) {
  require row < values.size, Number.of(values[row]) returns _

  spec value = Number.of(values[row])
  claim if narrow.fit(values, width, notations, min_decimals) returns column {
    (cell, decimals) = (column.cells[row], column.format.decimals)
    match column.format.notation {
      :metric => column.note is none and keeps_to_steps(cell, value, decimals, lowest: -30, top: 30)
      :compact => column.note is none and keeps_to_steps(cell, value, decimals, lowest: 0, top: 12)
      else => true
    }
  }

  if narrow.fit(values, width, notations, min_decimals) returns column
      and column.format.notation.ladder() is some(ladder) {
    text_keeps_to_steps(column.format, ladder, value)
  }
}

// Only the top step shows 1000 or more, and only the lowest a nonzero size under 1. Zero is on the
// bare step. A value is only marked if it rounds to zero on the lowest, or is off the top.
spec fn keeps_to_steps(cell: Cell, value: Number, decimals: Int, lowest: Int, top: Int) -> Bool {
  match cell.kind {
    :number => {
      figure = figure_in(cell.text, none) else return false
      (size, step) = (figure.count.abs(), figure.place + decimals)
      (size < pow10(decimals + 3) or step == top)
        and (size >= pow10(decimals) or step == if size == 0 { 0 } else { lowest })
    }
    :too_small => value.rounded_length(lowest - decimals) == 0
    :outlier => rounds_to_thousands(value, top, decimals)
  }
}

spec fn is_at_most(a: Number, b: Number) -> Bool {
  unit = min(a.exponent, b.exponent)
  amount_in(a, unit) <= amount_in(b, unit)
}

spec fn amount_in(value: Number, unit: Int) -> Int {
  if value.is_negative { -value.size_in(unit) } else { value.size_in(unit) }
}

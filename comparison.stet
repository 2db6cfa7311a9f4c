// Compares the formats that will do, as README.md's "How the format is chosen" says.

import ./acceptable { will_do }
import ./bands { Bands }
import ./cells { Format, Notation, Width }
import ./ladder { natural_scale }
import ./number { Number }
import ./score { Score, Scored }
import ./search { candidates }
import ./survey { Survey, largest_magnitude }

// The result of comparing the formats that will do.
pub data Outcome {
  winner: Scored,
  // The format that cost least, if it lost for hiding the ordinary values. It's kept because more
  // decimals can take away the winner's reason for beating it (see extra_decimals.stet).
  passed_over: Scored? = none,
}

// The format with the least cost wins. Each field only breaks a tie in the ones above it.
type Cost {
  is_sparse: Bool,
  not_told_apart: Int,
  outliers: Int,
  too_small: Int,
  rough: Int,
  preference: Int,
  needs_note: Bool,
  digits_lost: Int,  // Less the number of digits in the column, which is the same for every format.
  distance_from_natural_scale: Int,
  decimals: Int,
  scale: Int,
}

Cost is Ordered

// Returns none if no permitted format will do.
pub fn compare_formats(column: Survey, width: Width, notations: [Notation]) -> Outcome? {
  claim if result?.winner.format is some(format) {
    format.width == width and notations.has(format.notation) and will_do(format, column.ascending)
  }

  claim if result is some(outcome) and outcome.passed_over is some(other) {
    will_do(other.format, column.ascending)
  }

  var ranked = List<(Cost, Format)>()
  for preference, notation in notations {
    invariant every entry in ranked { entry.1.width == width and notations.has(entry.1.notation) }
    invariant every entry in ranked { will_do(entry.1, column.ascending) }

    for format in candidates(column, notation, width) {
      ranked.push((Cost.of(format, column, preference), format))
    }
  }

  rows = column.ascending.size
  (least, best) = try ranked.min_by(((cost, _)) => cost)
  cheapest = Scored { format: best, told_apart: rows - least.not_told_apart }
  if not hides_ordinary(best, column) { return Outcome { winner: cheapest } }

  // A cost prefers any number of values that are too small to one outlier. By that alone, 5, 5 and
  // 1e9 would show as <1, <1 and 1.
  ranked.retain(
    ((cost, format)) => cost.is_sparse == least.is_sparse and not hides_ordinary(format, column)
  )
  (rival_cost, rival) = ranked.min_by(((cost, _)) => cost) else return Outcome { winner: cheapest }
  if makes_more_pairs_differ(best, rival, column.ascending) { return Outcome { winner: cheapest } }
  winner = Scored { format: rival, told_apart: rows - rival_cost.not_told_apart }
  Outcome { winner, passed_over: cheapest }
}

fn Cost.of(format: Format, column: Survey, preference: Int) -> Cost {
  score = Score.of(format, column.ascending)
  magnitude = if hides_ordinary(format, column) {
    largest_magnitude(Bands.of(format, column.ascending).outermost_numbers())
  } else {
    column.ordinary_magnitude()
  }

  Cost {
    is_sparse: score.is_sparse,
    not_told_apart: column.ascending.size - score.told_apart,
    outliers: score.outliers,
    too_small: score.too_small,
    rough: score.rough,
    preference,
    needs_note: format.note() is not none,
    digits_lost: -score.digits_kept,
    distance_from_natural_scale: (format.scale - natural_scale(magnitude)).abs(),
    decimals: format.decimals,
    scale: format.scale,
  }
}

// Whether even the largest ordinary value is too small to show.
fn hides_ordinary(format: Format, column: Survey) -> Bool {
  ends = column.ordinary_ends
  ends.any(end => not end.is_zero())
    and ends.all(end => end.is_zero() or format.reading(end) is :too_small)
}

pub fn makes_more_pairs_differ(format: Format, other: Format, values: [Number]) -> Bool {
  proved require every value in values {
    format.reserves_suffix_for(value) and other.reserves_suffix_for(value)
  }

  count_alike_pairs(format, values) < count_alike_pairs(other, values)
}

// How many pairs of rows have the same cell.
fn count_alike_pairs(format: Format, values: [Number]) -> Int {
  proved require every value in values { format.reserves_suffix_for(value) }

  var rows_with = Map<Text, Int>(), pairs = 0
  for value in values { rows_with.increment(format.cell(value).text) }
  for _, rows in rows_with { pairs += rows * (rows - 1) / 2 }
  pairs
}

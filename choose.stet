// Finds the format that suits a column best.

part proofs/choose

import ./acceptable { fits_all_on_ladder, sets_apart_only_far_values, will_do }
import ./bands { Bands }
import ./cells { Format, Notation, Width }
import ./ladder { natural_scale }
import ./number { Number }
import ./score { Score, Scored }
import ./search { candidates }
import ./survey { Survey, largest_magnitude }

// The format with the least cost wins. Each field only breaks a tie in the ones above it.
type Cost {
  is_sparse: Bool,
  not_told_apart: Int,
  outliers: Int,
  too_small: Int,
  rough: Int,
  preference: Int,
  needs_note: Bool,
  digits_lost: Int,  // Less the number of digits in the column, which is the same for every format.
  distance_from_natural_scale: Int,
  decimals: Int,
  scale: Int,
}

Cost is Ordered

pub type Decimals = Int where it >= 0

// The result of comparing the formats that will do.
data Outcome {
  winner: Scored,
  // The format that cost least, if it lost for hiding the ordinary values. It's kept because more
  // decimals can take away the winner's reason for beating it (see `loses_to_passed_over`).
  passed_over: Scored? = none,
}

// Returns none if no permitted format can show the values.
pub fn best_format(
  values: [Number],
  width: Width,
  notations: [Notation],
  min_decimals: Decimals,
) -> Format? {
  proved require every value in values { value.is_trimmed() }
  claim if result is some(format) { format.width == width and notations.has(format.notation) }
  claim match result {
    some(format) => sets_apart_only_far_values(format, values)
      and (will_do(format, values) or is_last_resort(format.notation, values, width, notations))
    none => ladder_for_tiny(values, width, notations) is none
  }

  claim follows_usual_format(result, values, width, notations, min_decimals)

  column = Survey.of(values)
  proof tiny_in_any_order(values, column.ascending, width, notations)
  if compare_formats(column, width, notations) is some(outcome) {
    return with_min_decimals(outcome.winner, outcome.passed_over, min_decimals, column.ascending)
  }

  usual = Scored.of(try last_resort(column.ascending, width, notations), column.ascending)
  with_min_decimals(usual, passed_over: none, min_decimals, column.ascending)
}

// Returns none if no permitted format will do.
fn compare_formats(column: Survey, width: Width, notations: [Notation]) -> Outcome? {
  claim if result?.winner.format is some(format) {
    format.width == width and notations.has(format.notation) and will_do(format, column.ascending)
  }

  claim if result is some(outcome) and outcome.passed_over is some(other) {
    will_do(other.format, column.ascending)
  }

  var ranked = List<(Cost, Format)>()
  for preference, notation in notations {
    invariant every entry in ranked { entry.1.width == width and notations.has(entry.1.notation) }
    invariant every entry in ranked { will_do(entry.1, column.ascending) }

    for format in candidates(column, notation, width) {
      ranked.push((Cost.of(format, column, preference), format))
    }
  }

  rows = column.ascending.size
  (least, best) = try ranked.min_by(((cost, _)) => cost)
  cheapest = Scored { format: best, told_apart: rows - least.not_told_apart }
  if not hides_ordinary(best, column) { return Outcome { winner: cheapest } }

  // A cost prefers any number of values that are too small to one outlier. By that alone, 5, 5 and
  // 1e9 would show as <1, <1 and 1.
  ranked.retain(
    ((cost, format)) => cost.is_sparse == least.is_sparse and not hides_ordinary(format, column)
  )
  (rival_cost, rival) = ranked.min_by(((cost, _)) => cost) else return Outcome { winner: cheapest }
  if makes_more_pairs_differ(best, rival, column.ascending) { return Outcome { winner: cheapest } }
  winner = Scored { format: rival, told_apart: rows - rival_cost.not_told_apart }
  Outcome { winner, passed_over: cheapest }
}

// What a column gets if no format will do: the first ladder on which it's all marks and zeros.
fn last_resort(values: [Number], width: Width, notations: [Notation]) -> Format? {
  claim result?.notation == ladder_for_tiny(values, width, notations)
  claim if result is some(format) {
    format.width == width and sets_apart_only_far_values(format, values)
  }

  for notation in notations {
    ladder = notation.ladder() else continue
    format = Format.on_ladder(ladder, values, decimals: 0, width)
    if has_only_marks_and_zeros(format, values) { return format }
  }

  none
}

fn has_only_marks_and_zeros(format: Format, values: [Number]) -> Bool {
  values.all(value => match format.reading(value) {
    :number(_) => value.is_zero()
    :too_small => true
    :outlier => false
  })
}

// Gives a column's usual format all of `min_decimals`, or else leaves it as it is. `passed_over` is
// the format that it replaced in the comparison, if there was one.
fn with_min_decimals(
  usual: Scored,
  passed_over: Scored?,
  min_decimals: Decimals,
  ascending: [Number],
) -> Format {
  proved require sets_apart_only_far_values(usual.format, ascending)
  proved require if passed_over is some(other) { will_do(other.format, ascending) }
  claim sets_apart_only_far_values(result, ascending)
  claim if will_do(usual.format, ascending) { will_do(result, ascending) }
  claim only_adds_decimals(result, usual.format, min_decimals)
  claim hides_no_more(result, usual.format, ascending)

  format = usual.format
  if format.scale != 0 or format.notation is :exponent | :scientific { return format }

  // Marks get no more decimals than a number could, and an empty column all that a format can hold.
  room = if ascending.is_empty() { Size.largest() } else { format.width - "0.".size }
  if min_decimals <= format.decimals or min_decimals > room { return format }

  finer = format.with_decimals(min_decimals, ascending)
  is_as_good = not sets_more_apart(finer, format, ascending)
    and fits_all_on_ladder(finer, ascending)
    and keeps_values_apart(finer, usual, passed_over, ascending)
  if is_as_good { finer } else { format }
}

// Counting the outliers wouldn't do, since a decimal may swap one for another (see `precisions`).
fn sets_more_apart(finer: Format, usual: Format, values: [Number]) -> Bool {
  proved require finer.notation is not :scientific, usual.notation is not :scientific
  claim result or hides_no_more(finer, usual, values)

  values.any(value => finer.reading(value) is :outlier and usual.reading(value) is not :outlier)
}

// Whether a finer format tells the values apart well enough to take the usual one's place.
fn keeps_values_apart(
  finer: Format,
  usual: Scored,
  passed_over: Scored?,
  ascending: [Number],
) -> Bool {
  proved require sets_apart_only_far_values(finer, ascending)
  proved require if passed_over is some(other) { will_do(other.format, ascending) }

  // Scoring reads every row, and is seldom needed. The finer format hides no more values than the
  // usual one, so it can only tell fewer apart by making tiny values of both signs alike.
  if passed_over is none and not Bands.of(finer, ascending).merges_signs(finer) { return true }

  scored = Scored.of(finer, ascending)
  if scored.told_apart < usual.told_apart { return false }
  other = passed_over else return true
  not loses_to_passed_over(scored, other, ascending)
}

// A format that was passed over may tell more values apart than the winner, which only beat it by
// making as many pairs of rows differ. More decimals can undo that, as when 1M and 2M both become
// 1.5M. The column would then break rule 6 of NOTES.md.
fn loses_to_passed_over(finer: Scored, passed_over: Scored, values: [Number]) -> Bool {
  proved require sets_apart_only_far_values(finer.format, values)
  proved require will_do(passed_over.format, values)

  finer.told_apart < passed_over.told_apart
    and makes_more_pairs_differ(passed_over.format, finer.format, values)
}

// Whether even the largest ordinary value is too small to show.
fn hides_ordinary(format: Format, column: Survey) -> Bool {
  ends = column.ordinary_ends
  ends.any(end => not end.is_zero())
    and ends.all(end => end.is_zero() or format.reading(end) is :too_small)
}

fn makes_more_pairs_differ(format: Format, other: Format, values: [Number]) -> Bool {
  proved require every value in values {
    format.reserves_suffix_for(value) and other.reserves_suffix_for(value)
  }

  count_alike_pairs(format, values) < count_alike_pairs(other, values)
}

// How many pairs of rows have the same cell.
fn count_alike_pairs(format: Format, values: [Number]) -> Int {
  proved require every value in values { format.reserves_suffix_for(value) }

  var rows_with = Map<Text, Int>(), pairs = 0
  for value in values { rows_with.increment(format.cell(value).text) }
  for _, rows in rows_with { pairs += rows * (rows - 1) / 2 }
  pairs
}

fn Cost.of(format: Format, column: Survey, preference: Int) -> Cost {
  score = Score.of(format, column.ascending)
  magnitude = if hides_ordinary(format, column) {
    largest_magnitude(Bands.of(format, column.ascending).outermost_numbers())
  } else {
    column.ordinary_magnitude()
  }

  Cost {
    is_sparse: score.is_sparse,
    not_told_apart: column.ascending.size - score.told_apart,
    outliers: score.outliers,
    too_small: score.too_small,
    rough: score.rough,
    preference,
    needs_note: format.note() is not none,
    digits_lost: -score.digits_kept,
    distance_from_natural_scale: (format.scale - natural_scale(magnitude)).abs(),
    decimals: format.decimals,
    scale: format.scale,
  }
}

// Whether `found` is the format that the column gets with no `min_decimals`, or that with more
// decimals, or none if it gets no format. It's opaque, so that the other proofs about `fit` don't
// look into the comparison.
pub spec fn follows_usual_format(
  found: Format?,
  values: [Number],
  width: Width,
  notations: [Notation],
  min_decimals: Int,
) -> Bool {
  opaque
  Survey.of(values) returns _
    and compare_formats(Survey.of(values), width, notations) returns _
    and match compare_formats(Survey.of(values), width, notations) {
      some(outcome) => follows(found, outcome.winner.format, values, min_decimals)
      none => {
        ascending = Survey.of(values).ascending
        last_resort(ascending, width, notations) returns _
          and follows(found, last_resort(ascending, width, notations), values, min_decimals)
      }
    }
}

spec fn follows(found: Format?, usual: Format?, values: [Number], min_decimals: Int) -> Bool {
  start = usual else return found is none
  found is some(format)
    and only_adds_decimals(format, start, min_decimals)
    and hides_no_more(format, start, values)
}

// Whether the comparison finds no format that will do, and this is the ladder to use instead.
pub spec fn is_last_resort(
  notation: Notation,
  values: [Number],
  width: Width,
  notations: [Notation],
) -> Bool {
  opaque
  Survey.of(values) returns _
    and compare_formats(Survey.of(values), width, notations) returns _
    and compare_formats(Survey.of(values), width, notations) is none
    and ladder_for_tiny(values, width, notations) == some(notation)
}

// The first notation with a ladder in which, with no decimals, every nonzero value is too small and
// every zero fits.
pub spec fn ladder_for_tiny(values: [Number], width: Width, notations: [Notation]) -> Notation? {
  opaque
  notations.first_where(notation => is_tiny_in(notation, values, width))
}

// In :metric, a zero has to keep room for the q of a tiny value.
spec fn is_tiny_in(notation: Notation, values: [Number], width: Width) -> Bool {
  ladder = notation.ladder() else return false
  has_zero = any value in values { value.digits.size == 0 }
  has_suffix = notation is :metric and any value in values { value.digits.size > 0 }
  (not has_zero or 1 + Int(has_suffix) <= width)
    and every value in values { value.rounded_length(ladder.lowest) == 0 }
}

spec fn only_adds_decimals(format: Format, usual: Format, min_decimals: Int) -> Bool {
  if usual.scale != 0 or usual.notation is :exponent | :scientific { return format == usual }
  format == usual
    or format.width == usual.width
      and format.notation == usual.notation
      and format.scale == 0
      and usual.decimals < min_decimals
      and format.decimals == min_decimals
}

spec fn hides_no_more(format: Format, usual: Format, values: [Number]) -> Bool {
  every value in values { not format.overflows(value) or usual.overflows(value) }
}

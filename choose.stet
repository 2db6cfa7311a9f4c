// Finds the format that suits a column best.

part proofs/choose

import ./acceptable { fits_all_on_ladder, sets_apart_only_far_values, will_do }
import ./bands { Bands }
import ./cells { Format, Notation, Width }
import ./ladder { natural_scale }
import ./number { Number }
import ./score { Score }
import ./search { candidates }
import ./survey { Survey, largest_magnitude }

// The format with the least cost wins. Each field only breaks a tie in the ones above it.
type Cost {
  is_sparse: Bool,
  not_told_apart: Int,
  outliers: Int,
  too_small: Int,
  rough: Int,
  preference: Int,
  needs_note: Bool,
  digits_lost: Int,  // Less the number of digits in the column, which is the same for every format.
  distance_from_natural_scale: Int,
  decimals: Int,
  scale: Int,
}

Cost is Ordered

pub type Decimals = Int where it >= 0

// The format that a column gets with no count of decimals.
type Winner {
  format: Format,
  cost: Cost,
  // The one that cost least, if it lost for hiding the ordinary values.
  passed_over: (Cost, Format)? = none,
}

// Returns none if no permitted format can show the values.
pub fn best_format(
  values: [Number],
  width: Width,
  notations: [Notation],
  min_decimals: Decimals,
) -> Format? {
  proved require every value in values { value.is_trimmed() }
  claim if result is some(format) { format.width == width and notations.has(format.notation) }
  claim match result {
    some(format) => sets_apart_only_far_values(format, values)
      and (will_do(format, values) or is_last_resort(format.notation, values, width, notations))
    none => ladder_for_tiny(values, width, notations) is none
  }

  claim follows_the_winner(result, values, width, notations, min_decimals)

  column = Survey.of(values)
  proof tiny_in_any_order(values, column.ascending, width, notations)
  winner = try Winner.of(column, width, notations)
  winner.with_min_decimals(min_decimals, column)
}

fn Winner.of(column: Survey, width: Width, notations: [Notation]) -> Winner? {
  Winner.by_comparison(column, width, notations) else Winner.of_tiny(column, width, notations)
}

fn Winner.by_comparison(column: Survey, width: Width, notations: [Notation]) -> Winner? {
  claim if result?.format is some(format) {
    format.width == width and notations.has(format.notation)
  }

  claim if result is some(winner) {
    winner.suits(column.ascending) and will_do(winner.format, column.ascending)
  }

  var ranked = List<(Cost, Format)>()
  for preference, notation in notations {
    invariant every entry in ranked { entry.1.width == width and notations.has(entry.1.notation) }
    invariant every entry in ranked { will_do(entry.1, column.ascending) }

    for format in candidates(column, notation, width) {
      ranked.push((Cost.of(format, column, preference), format))
    }
  }

  (least, best) = try ranked.min_by(((cost, _)) => cost)
  cheapest = Winner { format: best, cost: least }
  if not hides_ordinary(best, column) { return cheapest }

  // A cost prefers any number of values that are too small to one outlier. By that alone, 5, 5 and
  // 1e9 would show as <1, <1 and 1.
  ranked.retain(
    ((cost, format)) => cost.is_sparse == least.is_sparse and not hides_ordinary(format, column)
  )
  (rival_cost, rival) = ranked.min_by(((cost, _)) => cost) else return cheapest
  if makes_more_pairs_differ(best, rival, column.ascending) { return cheapest }
  Winner { format: rival, cost: rival_cost, passed_over: (least, best) }
}

// The last resort, if no format will do: the first ladder on which the column is all marks and
// zeros.
fn Winner.of_tiny(column: Survey, width: Width, notations: [Notation]) -> Winner? {
  claim result?.format.notation == ladder_for_tiny(column.ascending, width, notations)
  claim if result is some(winner) {
    winner.format.width == width and winner.suits(column.ascending)
  }

  for preference, notation in notations {
    ladder = notation.ladder() else continue
    format = Format.on_ladder(ladder, column.ascending, decimals: 0, width)
    if has_only_marks_and_zeros(format, column.ascending) {
      return Winner { format, cost: Cost.of(format, column, preference) }
    }
  }

  none
}

fn has_only_marks_and_zeros(format: Format, values: [Number]) -> Bool {
  values.all(value => match format.reading(value) {
    :number(_) => value.is_zero()
    :too_small => true
    :outlier => false
  })
}

// Gives the format the caller's whole count of decimals, or else leaves it as it is.
fn Winner.with_min_decimals(self, min_decimals: Decimals, column: Survey) -> Format {
  proved require @suits(column.ascending)
  claim sets_apart_only_far_values(result, column.ascending)
  claim if will_do(@format, column.ascending) { will_do(result, column.ascending) }
  claim only_adds_decimals(result, @format, min_decimals)
  claim hides_no_more(result, @format, column.ascending)

  if @format.scale != 0 or @format.notation is :exponent | :scientific { return @format }

  // Marks get no more decimals than a number could, and an empty column all that a format can hold.
  room = if column.ascending.is_empty() { Size.largest() } else { @format.width - "0.".size }
  if min_decimals <= @format.decimals or min_decimals > room { return @format }

  finer = @format.with_decimals(min_decimals, column.ascending)
  is_as_good = not sets_more_apart(finer, @format, column.ascending)
    and fits_all_on_ladder(finer, column.ascending)
    and @is_matched_by(finer, column)
  if is_as_good { finer } else { @format }
}

// Counting the outliers wouldn't do, since a decimal may swap one for another (see `precisions`).
fn sets_more_apart(finer: Format, usual: Format, values: [Number]) -> Bool {
  proved require finer.notation is not :scientific, usual.notation is not :scientific
  claim result or hides_no_more(finer, usual, values)

  values.any(value => finer.reading(value) is :outlier and usual.reading(value) is not :outlier)
}

// Whether a finer format tells the values apart well enough to take the winner's place. It
// hides no more of them, so it can only tell fewer apart by making tiny values of both signs alike.
fn Winner.is_matched_by(self, finer: Format, column: Survey) -> Bool {
  proved require @suits(column.ascending), sets_apart_only_far_values(finer, column.ascending)

  // Scoring reads every row, and is seldom needed.
  if @passed_over is none and not Bands.of(finer, column.ascending).merges_signs(finer) {
    return true
  }

  cost = Cost.of(finer, column, @cost.preference)
  if cost.not_told_apart > @cost.not_told_apart { return false }

  (least, cheapest) = @passed_over else return true
  cost.not_told_apart <= least.not_told_apart
    or not makes_more_pairs_differ(cheapest, finer, column.ascending)
}

// Whether even the largest ordinary value is too small to show.
fn hides_ordinary(format: Format, column: Survey) -> Bool {
  ends = column.ordinary_ends
  ends.any(end => not end.is_zero())
    and ends.all(end => end.is_zero() or format.reading(end) is :too_small)
}

fn makes_more_pairs_differ(format: Format, other: Format, values: [Number]) -> Bool {
  proved require every value in values {
    format.reserves_suffix_for(value) and other.reserves_suffix_for(value)
  }

  count_alike_pairs(format, values) < count_alike_pairs(other, values)
}

// How many pairs of rows have the same cell.
fn count_alike_pairs(format: Format, values: [Number]) -> Int {
  proved require every value in values { format.reserves_suffix_for(value) }

  var rows_with = Map<Text, Int>(), pairs = 0
  for value in values { rows_with.increment(format.cell(value).text) }
  for _, rows in rows_with { pairs += rows * (rows - 1) / 2 }
  pairs
}

fn Cost.of(format: Format, column: Survey, preference: Int) -> Cost {
  score = Score.of(format, column.ascending)
  magnitude = if hides_ordinary(format, column) {
    largest_magnitude(Bands.of(format, column.ascending).outermost_numbers())
  } else {
    column.ordinary_magnitude()
  }

  Cost {
    is_sparse: score.is_sparse,
    not_told_apart: column.ascending.size - score.told_apart,
    outliers: score.outliers,
    too_small: score.too_small,
    rough: score.rough,
    preference,
    needs_note: format.note() is not none,
    digits_lost: -score.digits_kept,
    distance_from_natural_scale: (format.scale - natural_scale(magnitude)).abs(),
    decimals: format.decimals,
    scale: format.scale,
  }
}

// Whether `found` is the winner, with perhaps more decimals, or none if nothing wins. It's opaque,
// so that the other proofs about `fit` don't look into the comparison.
pub spec fn follows_the_winner(
  found: Format?,
  values: [Number],
  width: Width,
  notations: [Notation],
  min_decimals: Int,
) -> Bool {
  opaque
  Survey.of(values) returns _
    and Winner.of(Survey.of(values), width, notations) returns _
    and match Winner.of(Survey.of(values), width, notations) {
      some(winner) => found is some(format)
        and only_adds_decimals(format, winner.format, min_decimals)
        and hides_no_more(format, winner.format, values)
      none => found is none
    }
}

// Whether the comparison finds no format that will do, and this is the ladder to use instead.
pub spec fn is_last_resort(
  notation: Notation,
  values: [Number],
  width: Width,
  notations: [Notation],
) -> Bool {
  opaque
  Survey.of(values) returns _
    and Winner.by_comparison(Survey.of(values), width, notations) returns _
    and Winner.by_comparison(Survey.of(values), width, notations) is none
    and ladder_for_tiny(values, width, notations) == some(notation)
}

// The first notation with a ladder in which, with no decimals, every nonzero value is too small and
// every zero fits.
pub spec fn ladder_for_tiny(values: [Number], width: Width, notations: [Notation]) -> Notation? {
  opaque
  notations.first_where(notation => is_tiny_in(notation, values, width))
}

// In :metric, a zero has to keep room for the q of a tiny value.
spec fn is_tiny_in(notation: Notation, values: [Number], width: Width) -> Bool {
  ladder = notation.ladder() else return false
  has_zero = any value in values { value.digits.size == 0 }
  has_suffix = notation is :metric and any value in values { value.digits.size > 0 }
  (not has_zero or 1 + Int(has_suffix) <= width)
    and every value in values { value.rounded_length(ladder.lowest) == 0 }
}

spec fn only_adds_decimals(format: Format, usual: Format, min_decimals: Int) -> Bool {
  if usual.scale != 0 or usual.notation is :exponent | :scientific { return format == usual }
  format == usual
    or format.width == usual.width
      and format.notation == usual.notation
      and format.scale == 0
      and usual.decimals < min_decimals
      and format.decimals == min_decimals
}

spec fn hides_no_more(format: Format, usual: Format, values: [Number]) -> Bool {
  every value in values { not format.overflows(value) or usual.overflows(value) }
}

spec fn Winner.suits(self, values: [Number]) -> Bool {
  sets_apart_only_far_values(@format, values)
    and if @passed_over is some((_, cheapest)) { sets_apart_only_far_values(cheapest, values) }
}

// Finds the format that suits a column best.

part proofs/choose

import ./bands { Bands }
import ./cells { Format, Notation, Width, allows_scale, max_prefix_scale }
import ./ladder { natural_scale }
import ./number { Number, lengths_keep_order }
import ./score { Score }
import ./survey { Survey, dwarfs_most, largest_magnitude, lies_between }

// The format with the least cost wins. Each field only breaks a tie in the ones above it.
type Cost {
  is_sparse: Bool,
  not_told_apart: Int,
  outliers: Int,
  too_small: Int,
  rough: Int,
  preference: Int,
  needs_note: Bool,
  digits_lost: Int,  // Less the number of digits in the column, which is the same for every format.
  distance_from_natural_scale: Int,
  decimals: Int,
  scale: Int,
}

Cost is Ordered

pub type Decimals = Int where it >= 0

// The format that a column gets with no count of decimals.
type Winner {
  format: Format,
  cost: Cost,
  // The one that cost least, if it lost for hiding the ordinary values.
  passed_over: (Cost, Format)? = none,
}

// Returns none if no permitted format can show the values.
pub fn best_format(
  values: [Number],
  width: Width,
  notations: [Notation],
  min_decimals: Decimals,
) -> Format? {
  proved require every value in values { value.is_trimmed() }
  claim if result is some(format) { format.width == width and notations.has(format.notation) }
  claim match result {
    some(format) => sets_apart_only_far_values(format, values)
      and (will_do(format, values) or is_last_resort(format.notation, values, width, notations))
    none => ladder_for_tiny(values, width, notations) is none
  }

  claim follows_the_winner(result, values, width, notations, min_decimals)

  column = Survey.of(values)
  proof tiny_in_any_order(values, column.ascending, width, notations)
  winner = try Winner.of(column, width, notations)
  winner.with_min_decimals(min_decimals, column)
}

fn Winner.of(column: Survey, width: Width, notations: [Notation]) -> Winner? {
  Winner.by_comparison(column, width, notations) else Winner.of_tiny(column, width, notations)
}

fn Winner.by_comparison(column: Survey, width: Width, notations: [Notation]) -> Winner? {
  claim if result?.format is some(format) {
    format.width == width and notations.has(format.notation)
  }

  claim if result is some(winner) {
    winner.suits(column.ascending) and will_do(winner.format, column.ascending)
  }

  var ranked = List<(Cost, Format)>()
  for preference, notation in notations {
    invariant every entry in ranked { entry.1.width == width and notations.has(entry.1.notation) }
    invariant every entry in ranked { will_do(entry.1, column.ascending) }

    for format in candidates(column, notation, width) {
      ranked.push((Cost.of(format, column, preference), format))
    }
  }

  (least, best) = try ranked.min_by(((cost, _)) => cost)
  cheapest = Winner { format: best, cost: least }
  if not hides_ordinary(best, column) { return cheapest }

  // A cost prefers any number of values that are too small to one outlier. By that alone, 5, 5 and
  // 1e9 would show as <1, <1 and 1.
  ranked.retain(
    ((cost, format)) => cost.is_sparse == least.is_sparse and not hides_ordinary(format, column)
  )
  (rival_cost, rival) = ranked.min_by(((cost, _)) => cost) else return cheapest
  if makes_more_pairs_differ(best, rival, column.ascending) { return cheapest }
  Winner { format: rival, cost: rival_cost, passed_over: (least, best) }
}

// The last resort, if no format will do: the first ladder on which the column is all marks and
// zeros.
fn Winner.of_tiny(column: Survey, width: Width, notations: [Notation]) -> Winner? {
  claim result?.format.notation == ladder_for_tiny(column.ascending, width, notations)
  claim if result is some(winner) {
    winner.format.width == width and winner.suits(column.ascending)
  }

  for preference, notation in notations {
    ladder = notation.ladder() else continue
    format = Format.on_ladder(ladder, column.ascending, decimals: 0, width)
    if has_only_marks_and_zeros(format, column.ascending) {
      return Winner { format, cost: Cost.of(format, column, preference) }
    }
  }

  none
}

fn has_only_marks_and_zeros(format: Format, values: [Number]) -> Bool {
  values.all(value => match format.reading(value) {
    :number(_) => value.is_zero()
    :too_small => true
    :outlier => false
  })
}

// Gives the format the caller's whole count of decimals, or else leaves it as it is.
fn Winner.with_min_decimals(self, min_decimals: Decimals, column: Survey) -> Format {
  proved require @suits(column.ascending)
  claim sets_apart_only_far_values(result, column.ascending)
  claim if will_do(@format, column.ascending) { will_do(result, column.ascending) }
  claim only_adds_decimals(result, @format, min_decimals)
  claim hides_no_more(result, @format, column.ascending)

  if @format.scale != 0 or @format.notation is :exponent | :scientific { return @format }

  // Marks get no more decimals than a number could, and an empty column all that a format can hold.
  room = if column.ascending.is_empty() { Size.largest() } else { @format.width - "0.".size }
  if min_decimals <= @format.decimals or min_decimals > room { return @format }

  finer = @format.with_decimals(min_decimals, column.ascending)
  is_as_good = not sets_more_apart(finer, @format, column.ascending)
    and fits_all_on_ladder(finer, column.ascending)
    and @is_matched_by(finer, column)
  if is_as_good { finer } else { @format }
}

// Counting the outliers wouldn't do, since a decimal may swap one for another (see `precisions`).
fn sets_more_apart(finer: Format, usual: Format, values: [Number]) -> Bool {
  proved require finer.notation is not :scientific, usual.notation is not :scientific
  claim result or hides_no_more(finer, usual, values)

  values.any(value => finer.reading(value) is :outlier and usual.reading(value) is not :outlier)
}

// Whether a finer format tells the values apart well enough to take the winner's place. It
// hides no more of them, so it can only tell fewer apart by making tiny values of both signs alike.
fn Winner.is_matched_by(self, finer: Format, column: Survey) -> Bool {
  proved require @suits(column.ascending), sets_apart_only_far_values(finer, column.ascending)

  // Scoring reads every row, and is seldom needed.
  if @passed_over is none and not Bands.of(finer, column.ascending).merges_signs(finer) {
    return true
  }

  cost = Cost.of(finer, column, @cost.preference)
  if cost.not_told_apart > @cost.not_told_apart { return false }

  (least, cheapest) = @passed_over else return true
  cost.not_told_apart <= least.not_told_apart
    or not makes_more_pairs_differ(cheapest, finer, column.ascending)
}

// Whether even the largest ordinary value is too small to show.
fn hides_ordinary(format: Format, column: Survey) -> Bool {
  ends = column.ordinary_ends
  ends.any(end => not end.is_zero())
    and ends.all(end => end.is_zero() or format.reading(end) is :too_small)
}

fn makes_more_pairs_differ(format: Format, other: Format, values: [Number]) -> Bool {
  proved require every value in values {
    format.reserves_suffix_for(value) and other.reserves_suffix_for(value)
  }

  count_alike_pairs(format, values) < count_alike_pairs(other, values)
}

// How many pairs of rows have the same cell.
fn count_alike_pairs(format: Format, values: [Number]) -> Int {
  proved require every value in values { format.reserves_suffix_for(value) }

  var rows_with = Map<Text, Int>(), pairs = 0
  for value in values { rows_with.increment(format.cell(value).text) }
  for _, rows in rows_with { pairs += rows * (rows - 1) / 2 }
  pairs
}

fn Cost.of(format: Format, column: Survey, preference: Int) -> Cost {
  score = Score.of(format, column.ascending)
  magnitude = if hides_ordinary(format, column) {
    largest_magnitude(Bands.of(format, column.ascending).outermost_numbers())
  } else {
    column.ordinary_magnitude()
  }

  Cost {
    is_sparse: score.is_sparse,
    not_told_apart: column.ascending.size - score.told_apart,
    outliers: score.outliers,
    too_small: score.too_small,
    rough: score.rough,
    preference,
    needs_note: format.note() is not none,
    digits_lost: -score.digits_kept,
    distance_from_natural_scale: (format.scale - natural_scale(magnitude)).abs(),
    decimals: format.decimals,
    scale: format.scale,
  }
}

// The formats in one notation that could win.
fn candidates(column: Survey, notation: Notation, width: Width) -> List<Format> {
  claim every format in result { format.width == width and format.notation == notation }
  claim every format in result { will_do(format, column.ascending) }

  if notation is :scientific { return finest_scientific(column.ascending, width) }
  scales(column, notation, width)
    .flat_map(scale => precisions(column, Format.new(notation, scale, 0, width)))
}

// Scientific notation never marks a value, so only the most decimals that they all have room for
// could win.
fn finest_scientific(values: [Number], width: Width) -> List<Format> {
  claim every format in result {
    format.width == width and format.notation is :scientific and will_do(format, values)
  }

  most_digits = values.map(value => value.digits.size).max() else 0
  for decimals in reverse 0..most_digits.clamp(1, width) {
    format = Format.scientific(values, decimals, width)
    if values.all(value => format.reading(value) is :number(_)) { return [format] }
  }

  []
}

// The scales that could win, which are those near a value that might be the largest one shown. At a
// lower one it overflows or only gains zeros at the end, and at a higher one zeros at the start.
fn scales(column: Survey, notation: Notation, width: Width) -> List<Int> {
  claim every scale in result { notation is :scientific or allows_scale(notation, scale) }

  if notation.ladder() is not none { return [0] }
  var found = Set.of([0])
  finest = column.finest_place else return [0]
  for magnitude in column.upper_magnitudes {
    invariant every kept in found { notation is :scientific or allows_scale(notation, kept) }

    for scale in natural_scale(max(finest, magnitude - width))..=magnitude + 3 by 3 {
      invariant scale % 3 == 0

      // Values beyond the last prefix can still use it, as 1000Q does.
      found.add(
        if notation is :prefix { scale.clamp(-max_prefix_scale, max_prefix_scale) } else { scale }
      )
    }
  }

  found.keys()
}

// The precisions that could win in one notation and scale. More decimals never cost more, unless
// they crowd out a value or make tiny values of both signs alike, so this keeps only the finest for
// each such loss. The outliers on each side count apart. With another decimal, 1,000.0 may shrink
// to 999.96 and come back, while -100.5 grows and goes.
fn precisions(column: Survey, base: Format) -> List<Format> {
  proved require base.notation is not :scientific
  claim every format in result { will_do(format, column.ascending) }
  claim every format in result {
    format.width == base.width and format.notation == base.notation
  }

  var found = List<Format>(), last_loss: Loss? = none
  for decimals in reverse 0..=exact_decimals(column, base).clamp(0, base.width) {
    format = base.with_decimals(decimals, column.ascending)
    bands = bands_if_it_will_do(format, column) else continue
    if has_idle_decimal(format, bands) { continue }
    loss = Loss.of(format, bands)
    if last_loss is some(last) and loss.includes(last) { continue }
    found.push(format)
    if loss == Loss {} { break }
    last_loss = loss
  }

  found
}

// What a format's decimals may have crowded out.
type Loss { far_below: Int = 0, far_above: Int = 0, merges_signs: Bool = false }

fn Loss.of(format: Format, bands: Bands) -> Loss {
  Loss {
    far_below: bands.far_below.size,
    far_above: bands.far_above.size,
    merges_signs: bands.merges_signs(format),
  }
}

fn Loss.includes(self, other: Loss) -> Bool {
  @far_below >= other.far_below
    and @far_above >= other.far_above
    and (@merges_signs or not other.merges_signs)
}

// What a format makes of the column, or none if it won't do. Short columns are slower without
// `inline`.
inline fn bands_if_it_will_do(format: Format, column: Survey) -> Bands? {
  proved require format.notation is not :scientific
  proved require every value in column.ascending { format.reserves_suffix_for(value) }
  claim result is none or will_do(format, column.ascending)

  if column.ordinary_ends.any(end => format.reading(end) is :outlier) { return none }
  if not fits_all_on_ladder(format, column.ascending) { return none }
  bands = Bands.of(format, column.ascending)
  if not has_digits(format, column, bands) { return none }
  proof holding_the_ordinary(format, column)
  bands
}

// How many decimals it takes to show every value exactly.
fn exact_decimals(column: Survey, base: Format) -> Int {
  if base.notation.ladder() is some(ladder) {
    return column.ascending.map(value => ladder.step_reached(value) - value.exponent).max() else 0
  }

  base.scale - (column.finest_place else base.scale)
}

// Whether every value that's on the format's ladder fits, if it has one. The ends of the column
// don't settle that, since 120K is longer than 1M.
fn fits_all_on_ladder(format: Format, values: [Number]) -> Bool {
  claim if result {
    every value in values { format.fits_if_on_ladder(value) }
  }

  ladder = format.notation.ladder() else return true

  // No cell on a ladder has more than a sign, three digits, a point and a suffix besides its
  // decimals. Where those fit, there's no need to read every value.
  longest_cell = "-999.K".size + format.decimals
  if longest_cell <= format.width { return true }

  values.all(
    value => ladder.is_outgrown_by(value, format.decimals) or format.reading(value) is not :outlier
  )
}

// Whether some value shows as a number that isn't zero, unless they're all zero.
fn has_digits(format: Format, column: Survey, bands: Bands) -> Bool {
  column.finest_place is none
    or bands.outermost_numbers()
      .any(value => not value.is_zero() and format.reading(value) is :number(_))
}

// Whether only values that are shown as marks have any use for the last decimal.
fn has_idle_decimal(format: Format, bands: Bands) -> Bool {
  format.decimals > 0
    and all_end_early(format, bands.negative)
    and all_end_early(format, bands.positive)
}

// Whether each value runs out of digits before the last place of its cell.
fn all_end_early(format: Format, values: [Number]) -> Bool {
  if format.notation.ladder() is not none {
    return values.all(value => value.exponent > format.last_place(value))
  }

  // This gives the same answer, and is only here for speed. At a shared scale, every cell has the
  // same last place.
  shared_place = format.scale - format.decimals
  values.all(value => value.exponent > shared_place)
}

// Whether a format will do. It mustn't mark every value.
pub spec fn will_do(format: Format, values: [Number]) -> Bool {
  sets_apart_only_far_values(format, values)
    and (format.notation is :scientific or shows_something(format, values))
}

// Only a value that dwarfs most of the others is set apart, and scientific notation marks none. A
// ladder has room for every value that's on it.
pub spec fn sets_apart_only_far_values(format: Format, values: [Number]) -> Bool {
  every value in values {
    if format.notation is :scientific {
      format.reading(value) returns _ and format.reading(value) is :number(_)
    } else {
      (not format.overflows(value) or dwarfs_most(value, values))
        and format.fits_if_on_ladder(value)
        and format.reserves_suffix_for(value)
    }
  }
}

// Whether `found` is the winner, with perhaps more decimals, or none if nothing wins. It's opaque,
// so that the other proofs about `fit` don't look into the comparison.
pub spec fn follows_the_winner(
  found: Format?,
  values: [Number],
  width: Width,
  notations: [Notation],
  min_decimals: Int,
) -> Bool {
  opaque
  Survey.of(values) returns _
    and Winner.of(Survey.of(values), width, notations) returns _
    and match Winner.of(Survey.of(values), width, notations) {
      some(winner) => found is some(format)
        and only_adds_decimals(format, winner.format, min_decimals)
        and hides_no_more(format, winner.format, values)
      none => found is none
    }
}

// Whether the comparison finds no format that will do, and this is the ladder to use instead.
pub spec fn is_last_resort(
  notation: Notation,
  values: [Number],
  width: Width,
  notations: [Notation],
) -> Bool {
  opaque
  Survey.of(values) returns _
    and Winner.by_comparison(Survey.of(values), width, notations) returns _
    and Winner.by_comparison(Survey.of(values), width, notations) is none
    and ladder_for_tiny(values, width, notations) == some(notation)
}

// The first notation with a ladder in which, with no decimals, every nonzero value is too small and
// every zero fits.
pub spec fn ladder_for_tiny(values: [Number], width: Width, notations: [Notation]) -> Notation? {
  opaque
  notations.first_where(notation => is_tiny_in(notation, values, width))
}

// In :metric, a zero has to keep room for the q of a tiny value.
spec fn is_tiny_in(notation: Notation, values: [Number], width: Width) -> Bool {
  ladder = notation.ladder() else return false
  has_zero = any value in values { value.digits.size == 0 }
  has_suffix = notation is :metric and any value in values { value.digits.size > 0 }
  (not has_zero or 1 + Int(has_suffix) <= width)
    and every value in values { value.rounded_length(ladder.lowest) == 0 }
}

spec fn only_adds_decimals(format: Format, usual: Format, min_decimals: Int) -> Bool {
  if usual.scale != 0 or usual.notation is :exponent | :scientific { return format == usual }
  format == usual
    or format.width == usual.width
      and format.notation == usual.notation
      and format.scale == 0
      and usual.decimals < min_decimals
      and format.decimals == min_decimals
}

spec fn hides_no_more(format: Format, usual: Format, values: [Number]) -> Bool {
  every value in values { not format.overflows(value) or usual.overflows(value) }
}

spec fn Winner.suits(self, values: [Number]) -> Bool {
  sets_apart_only_far_values(@format, values)
    and if @passed_over is some((_, cheapest)) { sets_apart_only_far_values(cheapest, values) }
}

// Unless the values are all zero, one that isn't shows as a number.
spec fn shows_something(format: Format, values: [Number]) -> Bool {
  (every value in values { value.digits.size == 0 }) or any value in values {
    value.digits.size > 0 and not format.overflows(value) and not format.vanishes(value)
  }
}

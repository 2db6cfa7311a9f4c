// Finds the format that suits a column best.

part proofs/choose

import ./bands { Bands }
import ./cells { Format, Notation, Width, allows_scale, max_prefix_scale }
import ./number { Number, lengths_keep_order }
import ./score { Score }
import ./survey { Survey, dwarfs_most, lies_between }

// The format with the least cost wins. Each field only breaks a tie in the ones above it.
type Cost {
  not_told_apart: Int,
  not_clearly_apart: Int,
  outliers: Int,
  too_small: Int,
  rough: Int,
  preference: Int,
  needs_note: Bool,
  digits_lost: Int,  // Less the number of digits in the column, which is the same for every format.
  distance_from_natural_scale: Int,
  decimals: Int,
  scale: Int,
}

Cost is Ordered

// Returns none if no permitted format can show the values.
pub fn best_format(values: [Number], width: Width, notations: [Notation]) -> Format? {
  proved require every value in values { value.is_trimmed() }
  claim if result is some(format) { format.width == width and notations.has(format.notation) }
  claim if result is some(format) { is_fair_to(format, values) }

  column = Survey.of(values)
  var ranked = List<(Cost, Format)>()
  for preference, notation in notations {
    invariant every entry in ranked { entry.1.width == width and notations.has(entry.1.notation) }
    invariant every entry in ranked { is_fair_to(entry.1, column.ascending) }

    for format in candidates(column, notation, width) {
      ranked.push((Cost.of(format, column, preference), format))
    }
  }

  (try ranked.min_by(((cost, _)) => cost)).1
}

fn Cost.of(format: Format, column: Survey, preference: Int) -> Cost {
  score = Score.of(format, column.ascending)
  Cost {
    not_told_apart: column.ascending.size - score.told_apart,
    not_clearly_apart: column.ascending.size - score.clearly_apart,
    outliers: score.outliers,
    too_small: score.too_small,
    rough: score.rough,
    preference,
    needs_note: format.note() is not none,
    digits_lost: -score.digits_kept,
    distance_from_natural_scale: (format.scale - natural_scale(column.ordinary_magnitude())).abs(),
    decimals: format.decimals,
    scale: format.scale,
  }
}

// The power of 1,000 that gives a value of this magnitude one to three digits before the point.
fn natural_scale(magnitude: Int) -> Int { magnitude - magnitude.floor_mod(3) }

// The formats in one notation that could win.
fn candidates(column: Survey, notation: Notation, width: Width) -> List<Format> {
  claim every format in result { format.width == width and format.notation == notation }
  claim every format in result { is_fair_to(format, column.ascending) }

  if notation is :scientific { return finest_scientific(column.ascending, width) }
  scales(column, notation, width)
    .flat_map(scale => precisions(column, Format.new(notation, scale, 0, width)))
}

// Scientific notation never marks a value, so only the most decimals that they all have room for
// could win.
fn finest_scientific(values: [Number], width: Width) -> List<Format> {
  claim every format in result {
    format.width == width and format.notation is :scientific and is_fair_to(format, values)
  }

  most_digits = values.map(value => value.digits.size).max() else 0
  for decimals in reverse 0..most_digits.clamp(1, width) {
    format = Format.scientific(values, decimals, width)
    if values.all(value => format.reading(value) is :number(_)) { return [format] }
  }

  []
}

// The scales that could win. A lower one overflows or only adds zeros at the end. A higher one
// hides the ordinary values or only adds zeros at the start.
fn scales(column: Survey, notation: Notation, width: Width) -> List<Int> {
  claim every scale in result { notation is :scientific or allows_scale(notation, scale) }

  var found: List<Int> = [0]
  finest = column.finest_place else return found
  lowest = max(finest, column.ordinary_magnitude() - width)
  highest = min(column.magnitude() + 3, column.ordinary_magnitude() + width)
  for scale in natural_scale(lowest)..=highest by 3 {
    invariant scale % 3 == 0

    // Values beyond the last prefix can still use it, as 1000Q does.
    found.push_unique(
      if notation is :prefix { scale.clamp(-max_prefix_scale, max_prefix_scale) } else { scale }
    )
  }

  found
}

// The precisions that could win in one notation and scale. More decimals never cost more, unless
// they crowd out a value or the sign of a mark, so this keeps only the finest for each such loss.
fn precisions(column: Survey, base: Format) -> List<Format> {
  proved require base.notation is not :scientific
  claim every format in result { is_fair_to(format, column.ascending) }
  claim every format in result {
    format.width == base.width and format.notation == base.notation
  }

  var found = List<Format>(), least_loss = (column.ascending.size + 1, 0)
  exact = base.scale - (column.finest_place else base.scale)
  for decimals in reverse 0..=exact.clamp(0, base.width) {
    format = base.with_decimals(decimals)
    if not can_show(format, column) { continue }
    bands = Bands.of(format, column.ascending)
    if has_idle_decimal(format, bands) { continue }
    loss = (bands.count_outliers(), bands.count_signless_marks(format))
    if loss < least_loss {
      proof holding_the_ordinary(format, column)
      found.push(format)
      least_loss = loss
    }

    if loss == (0, 0) { break }
  }

  found
}

// Whether every ordinary value fits, and the largest of them is more than a mark.
fn can_show(format: Format, column: Survey) -> Bool {
  claim if result and format.notation is not :scientific {
    holds_ends(format, column.ordinary_ends)
  }

  readings = column.ordinary_ends.map(end => format.reading(end))
  has_digits = readings.any(reading => reading is :number(rounded) and not rounded.is_zero())
  not readings.has(:outlier) and (has_digits or not readings.has(:too_small))
}

// Whether only values that are shown as marks have any use for the last decimal.
fn has_idle_decimal(format: Format, bands: Bands) -> Bool {
  place = format.scale - format.decimals
  format.decimals > 0
    and bands.negative.all(value => value.exponent > place)
    and bands.positive.all(value => value.exponent > place)
}

// Only a value that dwarfs most of the others is set apart, and scientific notation marks none.
pub spec fn is_fair_to(format: Format, values: [Number]) -> Bool {
  every value in values {
    if format.notation is :scientific {
      format.reading(value) returns _ and format.reading(value) is :number(_)
    } else {
      not format.overflows(value) or dwarfs_most(value, values)
    }
  }
}

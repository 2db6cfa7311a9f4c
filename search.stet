// Lists the formats that will do and could win, so that the comparison needn't score the rest.

import ./acceptable { bands_if_it_will_do, will_do }
import ./bands { Bands }
import ./cells { Format, Notation, Width, allows_scale, max_prefix_scale }
import ./ladder { natural_scale }
import ./number { Number }
import ./survey { Survey }

// The formats in one notation that could win.
pub fn candidates(column: Survey, notation: Notation, width: Width) -> List<Format> {
  claim every format in result { format.width == width and format.notation == notation }
  claim every format in result { will_do(format, column.ascending) }

  if notation is :scientific { return finest_scientific(column.ascending, width) }
  scales(column, notation, width)
    .flat_map(scale => precisions(column, Format.new(notation, scale, 0, width)))
}

// Scientific notation never marks a value, so only the most decimals that they all have room for
// could win.
fn finest_scientific(values: [Number], width: Width) -> List<Format> {
  claim every format in result {
    format.width == width and format.notation is :scientific and will_do(format, values)
  }

  most_digits = values.map(value => value.digits.size).max() else 0
  for decimals in reverse 0..most_digits.clamp(1, width) {
    format = Format.scientific(values, decimals, width)
    if values.all(value => format.reading(value) is :number(_)) { return [format] }
  }

  []
}

// The scales that could win, which are those near a value that might be the largest one shown. At a
// lower one it overflows or only gains zeros at the end, and at a higher one zeros at the start.
fn scales(column: Survey, notation: Notation, width: Width) -> List<Int> {
  claim every scale in result { notation is :scientific or allows_scale(notation, scale) }

  if notation.ladder() is not none { return [0] }
  var found = Set.of([0])
  finest = column.finest_place else return [0]
  for magnitude in column.upper_magnitudes {
    invariant every kept in found { notation is :scientific or allows_scale(notation, kept) }

    for scale in natural_scale(max(finest, magnitude - width))..=magnitude + 3 by 3 {
      invariant scale % 3 == 0

      // Values beyond the last prefix can still use it, as 1000Q does.
      found.add(
        if notation is :prefix { scale.clamp(-max_prefix_scale, max_prefix_scale) } else { scale }
      )
    }
  }

  found.keys()
}

// The precisions that could win in one notation and scale. More decimals never cost more, unless
// they crowd out a value or make tiny values of both signs alike, so this keeps only the finest for
// each such loss. The outliers on each side count apart. With another decimal, 1,000.0 may shrink
// to 999.96 and come back, while -100.5 grows and goes.
fn precisions(column: Survey, base: Format) -> List<Format> {
  proved require base.notation is not :scientific
  claim every format in result { will_do(format, column.ascending) }
  claim every format in result {
    format.width == base.width and format.notation == base.notation
  }

  var found = List<Format>(), last_loss: Loss? = none
  for decimals in reverse 0..=exact_decimals(column, base).clamp(0, base.width) {
    format = base.with_decimals(decimals, column.ascending)
    bands = bands_if_it_will_do(format, column) else continue
    if has_idle_decimal(format, bands) { continue }
    loss = Loss.of(format, bands)
    if last_loss is some(last) and loss.includes(last) { continue }
    found.push(format)
    if loss == Loss {} { break }
    last_loss = loss
  }

  found
}

// What a format's decimals may have crowded out.
type Loss { far_below: Int = 0, far_above: Int = 0, merges_signs: Bool = false }

fn Loss.of(format: Format, bands: Bands) -> Loss {
  Loss {
    far_below: bands.far_below.size,
    far_above: bands.far_above.size,
    merges_signs: bands.merges_signs(format),
  }
}

fn Loss.includes(self, other: Loss) -> Bool {
  @far_below >= other.far_below
    and @far_above >= other.far_above
    and (@merges_signs or not other.merges_signs)
}

// How many decimals it takes to show every value exactly.
fn exact_decimals(column: Survey, base: Format) -> Int {
  if base.notation.ladder() is some(ladder) {
    return column.ascending.map(value => ladder.step_reached(value) - value.exponent).max() else 0
  }

  base.scale - (column.finest_place else base.scale)
}

// Whether only values that are shown as marks have any use for the last decimal.
fn has_idle_decimal(format: Format, bands: Bands) -> Bool {
  format.decimals > 0
    and all_end_early(format, bands.negative)
    and all_end_early(format, bands.positive)
}

// Whether each value runs out of digits before the last place of its cell.
fn all_end_early(format: Format, values: [Number]) -> Bool {
  if format.notation.ladder() is not none {
    return values.all(value => value.exponent > format.last_place(value))
  }

  // This gives the same answer, and is only here for speed. At a shared scale, every cell has the
  // same last place.
  shared_place = format.scale - format.decimals
  values.all(value => value.exponent > shared_place)
}

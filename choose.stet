// Finds the format that suits a column best.

import ./cells { Format, Notation, Width }
import ./number { Number }
import ./score { Score }

// The format with the least cost wins. Each field only breaks a tie in the ones above it.
type Cost {
  not_told_apart: Int,
  too_small: Int,
  rough: Int,
  preference: Int,
  needs_note: Bool,
  digits_lost: Int,
  distance_from_natural_scale: Int,
  decimals: Int,
  scale: Int,
}

Cost is Ordered

// The values are in ascending order. Returns none if no format can show them.
pub fn best_format(values: [Number], width: Width, notations: [Notation]) -> Format? {
  natural = natural_scale(values)
  var candidates = List<(Cost, Format)>()
  for preference, notation in notations {
    for scale in scales(values, width) {
      format = finest_format(values, Format { notation, scale, decimals: 0, width }) else continue
      score = Score.of(format, values)
      cost = Cost {
        not_told_apart: values.size - score.told_apart,
        too_small: score.too_small,
        rough: score.rough,
        preference,
        needs_note: format.note() is not none,
        digits_lost: score.digits_lost,
        distance_from_natural_scale: (format.scale - natural).abs(),
        decimals: format.decimals,
        scale: format.scale,
      }

      candidates.push((cost, format))
    }
  }

  (try candidates.min_by(((cost, _)) => cost)).1
}

// The power of 1,000 that gives the largest value one to three digits before the point.
fn natural_scale(values: [Number]) -> Int {
  largest = ends(values).filter(end => not end.is_zero()).map(end => end.magnitude()).max()
  scale_below(largest else 0)
}

fn scale_below(place: Int) -> Int { place - place.floor_mod(3) }

fn ends(values: [Number]) -> List<Number> { values.first_items(1) + values.last_items(1) }

// The place of the last significant digit in any of the values.
fn finest_place(values: [Number]) -> Int? {
  values.filter_map(value => if value.is_zero() { none } else { value.exponent }).min()
}

// The scales that could win. A lower one overflows or only adds zeros. The one above the natural
// scale is for a narrow column, or for 999.9 that rounds to 1,000.
fn scales(values: [Number], width: Width) -> List<Int> {
  var found: List<Int> = [0]
  finest = finest_place(values) else return found
  natural = natural_scale(values)
  for scale in scale_below(max(finest, natural - width))..=natural + 3 by 3 {
    if scale != 0 { found.push(scale) }
  }

  found
}

// Gives a format as many decimals as fit and are of use.
fn finest_format(values: [Number], base: Format) -> Format? {
  exact = base.scale - (finest_place(values) else base.scale)
  for decimals in reverse 0..=exact.clamp(0, base.width) {
    format = Format { ..base, decimals }
    if can_show(format, values) { return without_idle_decimals(format, values) }
  }

  none
}

// Whether every value fits, and the largest is more than a mark.
fn can_show(format: Format, values: [Number]) -> Bool {
  readings = ends(values).map(end => format.reading(end))
  has_digits = readings.any(reading => reading is :number(rounded) and not rounded.is_zero())
  not readings.has(:outlier) and (has_digits or not readings.has(:too_small))
}

// Drops the decimals that only values shown as marks have any use for.
fn without_idle_decimals(format: Format, values: [Number]) -> Format {
  var decimals = 0
  for value in values {
    wanted = min(format.scale - value.exponent, format.decimals)
    if wanted > decimals and not value.is_zero() and format.reading(value) is :number(_) {
      decimals = wanted
    }
  }

  Format { ..format, decimals }
}

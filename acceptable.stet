// Decides whether a format will do for a column, before it's compared with any other.

part proofs/acceptable

import ./bands { Bands }
import ./cells { Format }
import ./number { Number, lengths_keep_order }
import ./survey { Survey, dwarfs_most, lies_between }

// What a format makes of the column, or none if it won't do. Short columns are slower without
// `inline`.
pub inline fn bands_if_it_will_do(format: Format, column: Survey) -> Bands? {
  proved require format.notation is not :scientific
  proved require every value in column.ascending { format.reserves_suffix_for(value) }
  claim result is none or will_do(format, column.ascending)

  if column.ordinary_ends.any(end => format.reading(end) is :outlier) { return none }
  if not fits_all_on_ladder(format, column.ascending) { return none }
  bands = Bands.of(format, column.ascending)
  if not has_digits(format, column, bands) { return none }
  proof holding_the_ordinary(format, column)
  bands
}

// Whether every value that's on the format's ladder fits, if it has one. The ends of the column
// don't settle that, since 120K is longer than 1M.
pub fn fits_all_on_ladder(format: Format, values: [Number]) -> Bool {
  claim if result {
    every value in values { format.fits_if_on_ladder(value) }
  }

  ladder = format.notation.ladder() else return true

  // No cell on a ladder has more than a sign, three digits, a point and a suffix besides its
  // decimals. Where those fit, there's no need to read every value.
  longest_cell = "-999.K".size + format.decimals
  if longest_cell <= format.width { return true }

  values.all(
    value => ladder.is_outgrown_by(value, format.decimals) or format.reading(value) is not :outlier
  )
}

// Whether some value shows as a number that isn't zero, unless they're all zero.
fn has_digits(format: Format, column: Survey, bands: Bands) -> Bool {
  column.finest_place is none
    or bands.outermost_numbers()
      .any(value => not value.is_zero() and format.reading(value) is :number(_))
}

// The claims are written in terms of these definitions, which never run.

// This is what README.md means by a format that will do.
pub spec fn will_do(format: Format, values: [Number]) -> Bool {
  sets_apart_only_far_values(format, values)
    and (format.notation is :scientific or shows_something(format, values))
}

// Only a value that dwarfs most of the others is set apart, and scientific notation marks none. A
// ladder holds every value that's on it, counting the room that its suffixes need.
pub spec fn sets_apart_only_far_values(format: Format, values: [Number]) -> Bool {
  every value in values {
    if format.notation is :scientific {
      format.reading(value) returns _ and format.reading(value) is :number(_)
    } else {
      (not format.overflows(value) or dwarfs_most(value, values))
        and format.fits_if_on_ladder(value)
        and format.reserves_suffix_for(value)
    }
  }
}

// Unless the values are all zero, one that isn't shows as a number.
spec fn shows_something(format: Format, values: [Number]) -> Bool {
  (every value in values { value.digits.size == 0 }) or any value in values {
    value.digits.size > 0 and not format.overflows(value) and not format.vanishes(value)
  }
}

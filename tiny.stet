// The last resort, for a column whose nonzero values are all too small for a ladder.

part proofs/tiny

import ./acceptable { sets_apart_only_far_values }
import ./cells { Format, Notation, Width }
import ./number { Number }

// What a column gets if no format will do: the first ladder on which it's all marks and zeros.
pub fn last_resort(values: [Number], width: Width, notations: [Notation]) -> Format? {
  claim result?.notation == ladder_for_tiny(values, width, notations)
  claim if result is some(format) {
    format.width == width and sets_apart_only_far_values(format, values)
  }

  for notation in notations {
    ladder = notation.ladder() else continue
    format = Format.on_ladder(ladder, values, decimals: 0, width)
    if has_only_marks_and_zeros(format, values) { return format }
  }

  none
}

fn has_only_marks_and_zeros(format: Format, values: [Number]) -> Bool {
  values.all(value => match format.reading(value) {
    :number(_) => value.is_zero()
    :too_small => true
    :outlier => false
  })
}

// The claims are written in terms of these definitions, which never run.

// The first notation with a ladder in which, with no decimals, every nonzero value is too small and
// every zero fits.
pub spec fn ladder_for_tiny(values: [Number], width: Width, notations: [Notation]) -> Notation? {
  opaque
  notations.first_where(notation => is_tiny_in(notation, values, width))
}

// In :metric, a zero has to keep room for the q of a tiny value.
spec fn is_tiny_in(notation: Notation, values: [Number], width: Width) -> Bool {
  ladder = notation.ladder() else return false
  has_zero = any value in values { value.digits.size == 0 }
  has_suffix = notation is :metric and any value in values { value.digits.size > 0 }
  (not has_zero or 1 + Int(has_suffix) <= width)
    and every value in values { value.rounded_length(ladder.lowest) == 0 }
}

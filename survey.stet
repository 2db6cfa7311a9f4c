// What choosing a format needs to know about a column's values, whatever order they came in.

import ./number { Number }

pub type Survey {
  pub readonly ascending: List<Number>,
  // The lowest and highest values that mustn't be set apart. It's empty if the column is.
  pub readonly ordinary_ends: List<Number>,
  // The place of the last significant digit in any value, or none if they're all zero.
  pub readonly finest_place: Int?,
}

pub fn Survey.of(values: [Number]) -> Survey {
  var ascending = copy values
  ascending.sort_with(Number.is_less_than)

  // Zeros are left out of the median, or every other value in a sparse column would be far from it.
  var by_size = ascending.filter(value => not value.is_zero())
  by_size.sort_with(Number.is_nearer_zero_than)
  ordinary_ends = match by_size.get(by_size.size / 2) {
    some(median) => ends(ascending.filter(value => not is_far_beyond(value, median)))
    none => ends(ascending)
  }

  Survey { ascending, ordinary_ends, finest_place: by_size.map(value => value.exponent).min() }
}

// The power of ten of the first digit in the largest value, or 0 if they're all zero.
pub fn Survey.magnitude(self) -> Int { largest_magnitude(ends(@ascending)) }

// The same, for the largest value that mustn't be set apart.
pub fn Survey.ordinary_magnitude(self) -> Int { largest_magnitude(@ordinary_ends) }

// Whether a value may be set apart. Without such a rule, a 10 would be hidden to make room for the
// last digits of 9.00001 and 9.00002.
fn is_far_beyond(value: Number, median: Number) -> Bool {
  median.times_ten().is_nearer_zero_than(value)
}

fn ends(values: [Number]) -> List<Number> { values.first_items(1) + values.last_items(1) }

fn largest_magnitude(values: [Number]) -> Int {
  values.filter(value => not value.is_zero()).map(value => value.magnitude()).max() else 0
}

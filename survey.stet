// What choosing a format needs to know about a column's values, whatever order they came in.

part proofs/survey

import ./number { Number, smaller_in_size }

pub type Survey {
  pub readonly ascending: List<Number>,
  // The lowest and highest values that mustn't be set apart. It's empty if the column is.
  pub readonly ordinary_ends: List<Number>,
  // The place of the last significant digit in any value, or none if they're all zero.
  pub readonly finest_place: Int?,
  // The magnitude of the largest ordinary value, and each greater one that some value has.
  pub readonly upper_magnitudes: List<Int>,
}
  claim every end in @ordinary_ends { @ascending.has(end) }
  claim @ordinary_ends.size == if @ascending.size == 0 { 0 } else { 2 }
  claim @finest_place is not none or every value in @ascending { value.digits.size == 0 }
  claim every value in @ascending {
    lies_between(value, @ordinary_ends) or dwarfs_most(value, @ascending)
  }

pub fn Survey.of(values: [Number]) -> Survey {
  proved require every value in values { value.is_trimmed() }
  claim is_permutation(result.ascending, values)

  var ascending = copy values
  ascending.sort_with(Number.is_less_than)

  // Zeros are left out of the median, or every other value in a sparse column would be far from it.
  var by_size = ascending.filter(value => not value.is_zero())
  by_size.sort_with(Number.is_nearer_zero_than)
  ordinary_ends = match by_size.get(by_size.size / 2) {
    some(median) => ends_within_reach(ascending, median)
    none => ends(ascending)
  }

  prove ascending.sorted((a, b) => a.comes_before(b))
  prove every value in ascending {
    lies_between(value, ordinary_ends) or dwarfs_most(value, ascending)
  } by {
    if by_size.size > 0 and by_size[by_size.size / 2].is_smaller_by(1, value) {
      beyond_the_median(value, ascending, by_size)
    }
  }

  finest_place = by_size.map(value => value.exponent).min()
  least = largest_magnitude(ordinary_ends)
  var upper_magnitudes = by_size.map(value => max(value.magnitude(), least))
  upper_magnitudes.dedup()
  Survey { ascending, ordinary_ends, finest_place, upper_magnitudes }
}

// The power of ten of the first digit in the largest ordinary value, or 0 if they're all zero.
pub fn Survey.ordinary_magnitude(self) -> Int { largest_magnitude(@ordinary_ends) }

// Whether a value may be set apart. Without such a rule, a 10 would be hidden to make room for the
// last digits of 9.00001 and 9.00002.
fn is_far_beyond(value: Number, median: Number) -> Bool {
  claim result == median.is_smaller_by(1, value)

  median.times_ten().is_nearer_zero_than(value)
}

fn ends_within_reach(ascending: [Number], median: Number) -> List<Number> {
  proved require ascending.sorted((a, b) => a.comes_before(b))
  claim every end in result { ascending.has(end) }
  claim every value in ascending {
    median.is_smaller_by(1, value) or lies_between(value, result)
  }

  ends(ascending.filter(value => not is_far_beyond(value, median)))
}

fn ends(values: [Number]) -> List<Number> {
  claim result.size == if values.size == 0 { 0 } else { 2 }
  claim every end in result { values.has(end) }
  claim if values.sorted((a, b) => a.comes_before(b)) {
    every value in values { lies_between(value, result) }
  }

  values.first_items(1) + values.last_items(1)
}

pub fn largest_magnitude(values: [Number]) -> Int {
  values.filter(value => not value.is_zero()).map(value => value.magnitude()).max() else 0
}

// The claims are written in terms of these definitions, which never run.

// Whether a value is more than ten times the size of over half of the values that aren't zero.
pub spec fn dwarfs_most(value: Number, values: [Number]) -> Bool {
  claim if result { value.digits.size > 0 }

  2 * values.count(other => dwarfs(value, other)) > values.count(other => other.digits.size > 0)
}

pub spec fn dwarfs(value: Number, other: Number) -> Bool {
  unit = min(value.exponent, other.exponent)
  other.digits.size > 0 and 10 * other.size_in(unit) < value.size_in(unit)
}

pub spec fn lies_between(value: Number, ends: [Number]) -> Bool {
  ends.size == 2 and not value.comes_before(ends[0]) and not ends[1].comes_before(value)
}

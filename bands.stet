// Which of a column's values a format shows as numbers, and which as marks. They're found by binary
// search, so that judging a format takes time only for the values that it shows.

import ./cells { Format }
import ./number { Number }

// The values in ascending order, cut wherever their sign or their kind of cell changes.
pub data Bands {
  far_below: [Number],
  negative: [Number],
  tiny_negative: [Number],
  zeros: [Number],
  tiny_positive: [Number],
  positive: [Number],
  far_above: [Number],
}

// In a format with a ladder, every value that's on the ladder has to fit.
pub fn Bands.of(format: Format, ascending: [Number]) -> Bands {
  (below, rest) = cut(ascending, value => value.is_negative)
  (zeros, above) = cut(rest, value => value.is_zero())
  (far_below, near_below) = cut(below, value => format.reading(value) is :outlier)
  (near_above, far_above) = cut(above, value => format.reading(value) is not :outlier)
  (negative, tiny_negative) = cut(near_below, value => format.reading(value) is not :too_small)
  (tiny_positive, positive) = cut(near_above, value => format.reading(value) is :too_small)
  Bands { far_below, negative, tiny_negative, zeros, tiny_positive, positive, far_above }
}

fn cut(values: [Number], comes_first: fn(Number) -> Bool) -> ([Number], [Number]) {
  at = values.partition_point(value => comes_first(value))
  (values[..at], values[at..])
}

// On each side of zero that has one, the farthest value that's shown as a number.
pub fn Bands.outermost_numbers(self) -> List<Number> {
  @negative.first_items(1) + @positive.last_items(1)
}

pub fn Bands.count_outliers(self) -> Int { @far_below.size + @far_above.size }

pub fn Bands.count_too_small(self) -> Int { @tiny_negative.size + @tiny_positive.size }

// Whether fewer than a quarter of the nonzero rows show as numbers.
pub fn Bands.is_sparse(self) -> Bool {
  numbers = @negative.size + @positive.size
  4 * numbers < numbers + @count_outliers() + @count_too_small()
}

// Whether there are too-small values on both sides of zero, and they're all marked ~0.
pub fn Bands.merges_signs(self, format: Format) -> Bool {
  if @tiny_negative.is_empty() or @tiny_positive.is_empty() { return false }
  [true, false].all(is_negative => not format.can_write_bound(is_negative))
}

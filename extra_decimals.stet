// Decides whether a column gets the caller's `min_decimals`, once its format has been chosen.

import ./acceptable { fits_all_on_ladder, sets_apart_only_far_values, will_do }
import ./bands { Bands }
import ./cells { Format }
import ./comparison { makes_more_pairs_differ }
import ./number { Number }
import ./score { Scored }

pub type Decimals = Int where it >= 0

// Gives a column's usual format all of `min_decimals`, or else leaves it as it is. `passed_over` is
// the format that it replaced in the comparison, if there was one.
pub fn with_min_decimals(
  usual: Scored,
  passed_over: Scored?,
  min_decimals: Decimals,
  ascending: [Number],
) -> Format {
  proved require sets_apart_only_far_values(usual.format, ascending)
  proved require if passed_over is some(other) { will_do(other.format, ascending) }
  claim sets_apart_only_far_values(result, ascending)
  claim if will_do(usual.format, ascending) { will_do(result, ascending) }
  claim only_adds_decimals(result, usual.format, min_decimals)
  claim hides_no_more(result, usual.format, ascending)

  format = usual.format
  if format.scale != 0 or format.notation is :exponent | :scientific { return format }

  // Marks get no more decimals than a number could, and an empty column all that a format can hold.
  room = if ascending.is_empty() { Size.largest() } else { format.width - "0.".size }
  if min_decimals <= format.decimals or min_decimals > room { return format }

  finer = format.with_decimals(min_decimals, ascending)
  is_as_good = not sets_more_apart(finer, format, ascending)
    and fits_all_on_ladder(finer, ascending)
    and keeps_values_apart(finer, usual, passed_over, ascending)
  if is_as_good { finer } else { format }
}

// Counting the outliers wouldn't do, since a decimal may swap one for another (see search.stet).
fn sets_more_apart(finer: Format, usual: Format, values: [Number]) -> Bool {
  proved require finer.notation is not :scientific, usual.notation is not :scientific
  claim result or hides_no_more(finer, usual, values)

  values.any(value => finer.reading(value) is :outlier and usual.reading(value) is not :outlier)
}

// Whether a finer format tells the values apart well enough to take the usual one's place.
fn keeps_values_apart(
  finer: Format,
  usual: Scored,
  passed_over: Scored?,
  ascending: [Number],
) -> Bool {
  proved require sets_apart_only_far_values(finer, ascending)
  proved require if passed_over is some(other) { will_do(other.format, ascending) }

  // Scoring reads every row, and is seldom needed. The finer format hides no more values than the
  // usual one, so it can only tell fewer apart by making tiny values of both signs alike.
  if passed_over is none and not Bands.of(finer, ascending).merges_signs(finer) { return true }

  scored = Scored.of(finer, ascending)
  if scored.told_apart < usual.told_apart { return false }
  other = passed_over else return true
  not loses_to_passed_over(scored, other, ascending)
}

// A format that was passed over may tell more values apart than the winner, which only beat it by
// making as many pairs of rows differ. More decimals can undo that, as when 1M and 2M both become
// 1.5M. The column would then break rule 6 of NOTES.md.
fn loses_to_passed_over(finer: Scored, passed_over: Scored, values: [Number]) -> Bool {
  proved require sets_apart_only_far_values(finer.format, values)
  proved require will_do(passed_over.format, values)

  finer.told_apart < passed_over.told_apart
    and makes_more_pairs_differ(passed_over.format, finer.format, values)
}

// The claims are written in terms of these definitions, which never run.

pub spec fn only_adds_decimals(format: Format, usual: Format, min_decimals: Int) -> Bool {
  if usual.scale != 0 or usual.notation is :exponent | :scientific { return format == usual }
  format == usual
    or format.width == usual.width
      and format.notation == usual.notation
      and format.scale == 0
      and usual.decimals < min_decimals
      and format.decimals == min_decimals
}

pub spec fn hides_no_more(format: Format, usual: Format, values: [Number]) -> Bool {
  every value in values { not format.overflows(value) or usual.overflows(value) }
}

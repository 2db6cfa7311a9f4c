// Finds a column's format. It's the winner of the comparison, or else the last resort for a tiny
// column, and then it may get `min_decimals`.

import ./acceptable { sets_apart_only_far_values, will_do }
import ./cells { Format, Notation, Width }
import ./comparison { compare_formats }
import ./extra_decimals { Decimals, hides_no_more, only_adds_decimals, with_min_decimals }
import ./number { Number }
import ./score { Scored }
import ./survey { Survey }
import ./tiny { ladder_for_tiny, last_resort, tiny_in_any_order }

// Returns none if no permitted format can show the values.
pub fn best_format(
  values: [Number],
  width: Width,
  notations: [Notation],
  min_decimals: Decimals,
) -> Format? {
  proved require every value in values { value.is_trimmed() }
  claim if result is some(format) { format.width == width and notations.has(format.notation) }
  claim match result {
    some(format) => sets_apart_only_far_values(format, values)
      and (will_do(format, values) or is_last_resort(format.notation, values, width, notations))
    none => ladder_for_tiny(values, width, notations) is none
  }

  claim follows_usual_format(result, values, width, notations, min_decimals)

  column = Survey.of(values)
  proof tiny_in_any_order(values, column.ascending, width, notations)
  if compare_formats(column, width, notations) is some(outcome) {
    return with_min_decimals(outcome.winner, outcome.passed_over, min_decimals, column.ascending)
  }

  usual = Scored.of(try last_resort(column.ascending, width, notations), column.ascending)
  with_min_decimals(usual, passed_over: none, min_decimals, column.ascending)
}

// The claims are written in terms of these definitions, which never run.

// Whether `found` is the format that the column gets with no `min_decimals`, or that with more
// decimals, or none if it gets no format. It's opaque, so that the other proofs about `fit` don't
// look into the comparison.
pub spec fn follows_usual_format(
  found: Format?,
  values: [Number],
  width: Width,
  notations: [Notation],
  min_decimals: Int,
) -> Bool {
  opaque
  choice_returns(values, width, notations) and match usual_format(values, width, notations) {
    some(usual) => found is some(format)
      and only_adds_decimals(format, usual, min_decimals)
      and hides_no_more(format, usual, values)
    none => found is none
  }
}

spec fn usual_format(values: [Number], width: Width, notations: [Notation]) -> Format? {
  opaque
  column = Survey.of(values)
  compare_formats(column, width, notations)?.winner.format
    else last_resort(column.ascending, width, notations)
}

// Whether none of the calls in `usual_format` panics.
spec fn choice_returns(values: [Number], width: Width, notations: [Notation]) -> Bool {
  opaque
  Survey.of(values) returns _
    and compare_formats(Survey.of(values), width, notations) returns _
    and if compare_formats(Survey.of(values), width, notations) is none {
      last_resort(Survey.of(values).ascending, width, notations) returns _
    }
}

// Whether the comparison finds no format that will do, and this is the ladder to use instead.
pub spec fn is_last_resort(
  notation: Notation,
  values: [Number],
  width: Width,
  notations: [Notation],
) -> Bool {
  opaque
  Survey.of(values) returns _
    and compare_formats(Survey.of(values), width, notations) returns _
    and compare_formats(Survey.of(values), width, notations) is none
    and ladder_for_tiny(values, width, notations) == some(notation)
}

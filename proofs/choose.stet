// Lemmas that show that a format which holds the ends of a range holds all of it.

part of choose

// Neither end is set apart, and one of them shows as a number, so zero has room too.
spec fn holds_ends(format: Format, ends: [Number]) -> Bool {
  (every end in ends { not format.overflows(end) })
    and (ends.size == 0 or any end in ends { not format.vanishes(end) })
}

proof fn holding_the_middle(format: Format, ends: [Number], value: Number) {
  require holds_ends(format, ends), lies_between(value, ends)
  claim not format.overflows(value)

  place = format.scale - format.decimals
  if value.digits.size > 0 {
    lengths_keep_order(value, if value.is_negative { ends[0] } else { ends[1] }, place)
  }
}

proof fn holding_the_ordinary(format: Format, column: Survey) {
  require format.notation is not :scientific, holds_ends(format, column.ordinary_ends)
  claim is_fair_to(format, column.ascending)

  prove every value in column.ascending {
    if lies_between(value, column.ordinary_ends) { not format.overflows(value) }
  } by {
    holding_the_middle(format, column.ordinary_ends, value)
  }
}

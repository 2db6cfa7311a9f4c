// Lemmas that show that a format which holds the ends of a range holds all of it.

part of acceptable

// Both ends may be marks, so it's the value that's `shown` that leaves room for a zero.
proof fn holding_the_middle(format: Format, ends: [Number], shown: Number, value: Number) {
  require every end in ends { not format.overflows(end) }
  require not format.overflows(shown), not format.vanishes(shown), lies_between(value, ends)
  require format.fits_if_on_ladder(value)
  claim not format.overflows(value)

  place = format.place_for(value)
  if value.digits.size > 0 {
    lengths_keep_order(value, if value.is_negative { ends[0] } else { ends[1] }, place)
  }
}

proof fn holding_the_ordinary(format: Format, column: Survey) {
  require format.notation is not :scientific, shows_something(format, column.ascending)
  require every end in column.ordinary_ends { not format.overflows(end) }
  require every value in column.ascending {
    format.fits_if_on_ladder(value) and format.reserves_suffix_for(value)
  }

  claim will_do(format, column.ascending)

  shown = column.ascending.first_where(
    value => not format.overflows(value) and not format.vanishes(value)
  ) else return
  prove every value in column.ascending {
    if lies_between(value, column.ordinary_ends) { not format.overflows(value) }
  } by {
    holding_the_middle(format, column.ordinary_ends, shown, value)
  }
}

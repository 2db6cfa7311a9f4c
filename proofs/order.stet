// Lemmas for the rule about order. Numbers are compared by their sizes in one `unit`, which is a
// power of ten that's fine enough to make them all whole.

part of proved

proof fn finer_unit(value: Number, coarse: Int, unit: Int) {
  require unit <= coarse <= value.exponent
  claim value.size_in(unit) == value.size_in(coarse) * pow10(coarse - unit)

  pow10_of_sum(value.exponent - coarse, coarse - unit)
}

proof fn comparing_in(a: Number, b: Number, unit: Int) {
  require unit <= a.exponent, unit <= b.exponent
  claim is_at_most(a, b) == (amount_in(a, unit) <= amount_in(b, unit))
  claim amount_in(a, unit).sign() == a.sign() and amount_in(b, unit).sign() == b.sign()

  coarse = min(a.exponent, b.exponent)
  finer_unit(a, coarse, unit)
  finer_unit(b, coarse, unit)
  size_bounds(a, unit)
  size_bounds(b, unit)
}

proof fn rounding_in(value: Number, rounded: Number, unit: Int) {
  require rounds_to(value, rounded), unit <= value.exponent, unit <= rounded.exponent

  spec step = pow10(rounded.exponent - unit)
  claim -step < 2 * (rounded.size_in(unit) - value.size_in(unit)) <= step

  coarse = min(value.exponent, rounded.exponent)
  finer_unit(value, coarse, unit)
  pow10_of_sum(rounded.exponent - coarse, coarse - unit)
}

// The first digit of a larger number is in the same place or a higher one.
proof fn first_places_keep_order(near: Number, far: Number, unit: Int) {
  require unit <= near.exponent, unit <= far.exponent
  require near.digits.size > 0, near.size_in(unit) <= far.size_in(unit)
  claim far.digits.size > 0
  claim near.exponent + near.digits.size <= far.exponent + far.digits.size

  size_bounds(near, unit)
  size_bounds(far, unit)
  (near_end, far_end) = (near.exponent + near.digits.size, far.exponent + far.digits.size)
  if far_end < near_end { pow10_grows(far_end - unit, near_end - unit - 1) }
}

proof fn rounding_keeps_order(near: Number, far: Number, inner: Number, outer: Number, unit: Int) {
  require rounds_to(near, inner), rounds_to(far, outer), inner.exponent == outer.exponent
  require unit <= near.exponent, unit <= far.exponent, unit <= inner.exponent
  require near.size_in(unit) <= far.size_in(unit)
  claim inner.size_in(unit) <= outer.size_in(unit) and inner.digits.size <= outer.digits.size

  rounding_in(near, inner, unit)  // `near` moves out by at most half a step.
  rounding_in(far, outer, unit)   // `far` moves in by less than half, so they can't cross.
  if inner.digits.size > 0 { first_places_keep_order(inner, outer, unit) }
}

// Of two values that reach the same step, the larger rounds up to the next if the lesser does.
proof fn steps_keep_order(ladder: Ladder, decimals: Size, near: Number, far: Number, unit: Int) {
  require unit <= near.exponent, unit <= far.exponent
  require near.digits.size > 0, near.size_in(unit) <= far.size_in(unit)
  claim ladder.step_for(near, decimals) <= ladder.step_for(far, decimals)

  first_places_keep_order(near, far, unit)
  if near.end() == far.end() and adds_digit(near.digits, decimals + 3) {
    larger_carries_too(near, far, decimals + 3, unit)
  }
}

proof fn distances_keep_order(format: Format, near: Number, far: Number, unit: Int) {
  require format.notation is not :scientific, near.is_negative == far.is_negative
  require format.reading(near) returns _, format.reading(far) returns _
  require unit <= near.exponent,
    unit <= far.exponent,
    unit <= format.place_for(near),
    unit <= format.place_for(far)
  require near.digits.size > 0, near.size_in(unit) <= far.size_in(unit)
  require format.fits_if_on_ladder(near)
  claim distance(format.reading(near)) <= distance(format.reading(far))

  first_places_keep_order(near, far, unit)
  if format.notation.ladder() is some(ladder) {
    steps_keep_order(ladder, format.decimals, near, far, unit)
  }

  if format.reading(far) is not :outlier and format.place_for(near) == format.place_for(far) {
    rounding_keeps_order(near, far, format.round(near), format.round(far), unit)
  }
}

// In scientific notation, the two may be rounded at different places. Both get the same number of
// digits, so the one at the higher place is larger, and that can only be `far`. On a ladder, the
// one on the lower step shows less than 1000, and the other at least 1.
proof fn sizes_keep_order(format: Format, near: Number, far: Number, unit: Int) {
  require format.round(near) returns _, format.round(far) returns _
  require unit <= near.exponent, unit <= far.exponent
  require unit < format.round(near).exponent, unit < format.round(far).exponent
  require near.digits.size > 0, near.size_in(unit) <= far.size_in(unit)
  claim format.round(near).size_in(unit) <= format.round(far).size_in(unit)

  (inner, outer) = (format.round(near), format.round(far))
  first_places_keep_order(near, far, unit)
  if format.notation.ladder() is some(ladder) {
    steps_keep_order(ladder, format.decimals, near, far, unit)
  }

  if inner.exponent == outer.exponent {
    rounding_keeps_order(near, far, inner, outer, unit)
  } else if inner.exponent > outer.exponent {
    rounding_keeps_order(near, far, near.round(near.magnitude() - format.decimals), outer, unit)
  } else if outer.size_in(unit) < inner.size_in(unit) {
    first_places_keep_order(outer, inner, unit)
  }
}

// A larger value never displays as a smaller number.
proof fn numbers_keep_order(format: Format, lesser: Number, larger: Number) {
  require is_at_most(lesser, larger)
  require format.reading(lesser) returns _, format.reading(larger) returns _

  claim if format.reading(lesser) is :number(low) and format.reading(larger) is :number(high) {
    is_at_most(low, high)
  }

  if format.reading(lesser) is :number(low) and format.reading(larger) is :number(high) {
    unit = min(min(lesser.exponent, larger.exponent), min(low.exponent, high.exponent) - 1)
    comparing_in(lesser, larger, unit)
    comparing_in(low, high, unit)
    if lesser.sign() > 0 { sizes_keep_order(format, lesser, larger, unit) }
    if larger.sign() < 0 { sizes_keep_order(format, larger, lesser, unit) }
  }
}

// From the least value to the greatest, cells run: <<<, negative numbers, tiny negative values,
// zero, tiny positive values, positive numbers, >>>. Scientific notation is only used if it needs
// no marks.
proof fn marks_keep_order(format: Format, lesser: Number, larger: Number) {
  require is_at_most(lesser, larger), format.notation is not :scientific
  require format.fits_if_on_ladder(lesser), format.fits_if_on_ladder(larger)
  require format.reading(lesser) returns _, format.reading(larger) returns _

  claim zone(lesser, format.reading(lesser)) <= zone(larger, format.reading(larger))

  unit = min(
    min(lesser.exponent, larger.exponent),
    min(format.place_for(lesser), format.place_for(larger)),
  )
  comparing_in(lesser, larger, unit)
  if lesser.sign() > 0 { distances_keep_order(format, lesser, larger, unit) }
  if larger.sign() < 0 { distances_keep_order(format, larger, lesser, unit) }
}

// A cell's text ranks as its reading does, except that ~0 has no sign.
proof fn ranking(format: Format, value: Number) {
  require format.reserves_suffix_for(value)
  require format.cell(value) returns _, format.reading(value) returns _, format.note() returns _
  require value.digits.size > 0 or format.reading(value) is :number(_)

  spec reading = format.reading(value)
  spec is_signless = reading is :too_small and not format.can_write_bound(value.is_negative)
  claim rank(format.cell(value).text) == if is_signless { 0 } else { zone(value, reading) }
  claim (mark_in(format.cell(value).text) is :unmarked) == (reading is :number(_))
}

proof fn figures_keep_order(low: Number, high: Number) {
  require is_at_most(low, high)
  claim not Figure { count: high.count(), place: high.exponent }.is_below(Figure {
    count: low.count(),
    place: low.exponent,
  })
}

proof fn text_keeps_order(format: Format, lesser: Number, larger: Number) {
  require is_at_most(lesser, larger), format.note() returns _
  require format.reserves_suffix_for(lesser), format.reserves_suffix_for(larger)
  require format.cell(lesser) returns _, format.cell(larger) returns _
  require may_show(format, lesser), may_show(format, larger)
  claim not looks_smaller(format.cell(larger).text, format.cell(lesser).text, format.note())

  ranking(format, lesser)
  ranking(format, larger)
  numbers_keep_order(format, lesser, larger)
  if format.reading(lesser) is :number(low) and format.reading(larger) is :number(high) {
    figures_keep_order(low, high)
  }

  if format.notation is not :scientific { marks_keep_order(format, lesser, larger) }
}

proof fn chosen_format_may_show(
  values: [Unbounded],
  width: Int,
  notations: [Notation],
  min_decimals: Decimals,
  row: Size,
) {
  require row < values.size, Number.of(values[row]) returns _
  claim if narrow.fit(values, width, notations, min_decimals) returns column {
    may_show(column.format, Number.of(values[row]))
  }
}

// A chosen format never marks zero, nor any value in scientific notation, and never sets apart one
// that's on its ladder.
spec fn may_show(format: Format, value: Number) -> Bool {
  format.fits_if_on_ladder(value)
    and format.reading(value) returns _
    and (format.reading(value) is :number(_)
      or value.digits.size > 0 and format.notation is not :scientific)
}

// Where a reading goes on the number line, from -3 for <<< to 3 for >>>.
spec fn zone(value: Number, reading: Reading) -> Int { value.sign() * distance(reading) }

spec fn distance(reading: Reading) -> Int {
  match reading {
    :too_small => 1
    :number(_) => 2
    :outlier => 3
  }
}

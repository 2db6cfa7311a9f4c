// The lemma that takes the choice of a value's step to what its cell says.

part of proved

proof fn text_keeps_to_steps(format: Format, ladder: Ladder, value: Number) {
  require format.notation.ladder() == some(ladder)
  require format.reserves_suffix_for(value), format.fits_if_on_ladder(value)
  require format.cell(value) returns _, format.reading(value) returns _, format.note() returns _
  claim keeps_to_steps(format.cell(value), value, format.decimals, ladder.lowest, ladder.top)

  :number(rounded) = format.reading(value) else return
  (length, decimals) = (rounded.digits.size, format.decimals)
  step = ladder.step_for(value, decimals)

  // A fourth digit before the point would have moved it up a step.
  prove length <= decimals + 3 or step == ladder.top

  // A value that reaches its step has a digit before the point.
  prove length > decimals or step == if length == 0 { 0 } else { ladder.lowest }

  length_bounds(rounded.digits)
  if length <= decimals + 3 { pow10_grows(length, decimals + 3) }
  if length > decimals { pow10_grows(decimals, length - 1) }
}

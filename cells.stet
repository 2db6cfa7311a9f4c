// A format that a column's cells share, and how a value looks in it. What a cell says (a Reading)
// is decided apart from how it's written, so formats can be compared without writing any text.

import ./ladder { Ladder, rounds_to_thousands }
import ./number { Number, leading_zeros, length_bounds, reaches_place, rounds_to, value_of }
import ./reader {
  Figure, count_in, counting_characters, decimals_in, digits_in, figure_in, has_digit, is_numeric,
  is_suffix, leading, mark_in, numeral_in, padding_keeps_mark, point_column, point_in,
  power_of_note, power_of_suffix, splitting, suffix_start,
}

pub type Notation =
  | plain       // 1234.5
  | grouped     // 1,234.5
  | prefix      // 1.2k, with the same SI prefix in every cell.
  | exponent    // 1.2e3, with the same exponent in every cell.
  | scientific  // 1.2e3 and 4.5e-6, with one digit before the point and an exponent to suit.
  | metric      // 1.2k and 4.5µ, with an SI prefix to suit each value.
  | compact     // 1.2K and 4.5B, with K, M, B or T to suit each value.

internal table Notation.ladder(self) -> Ladder? {
  :metric  => Ladder.metric
  :compact => Ladder.compact
  :plain or :grouped or :prefix or :exponent or :scientific => none
}

// The SI prefixes run from 10^-30 to 10^30.
pub const max_prefix_scale = 30

const prefixes: List<Text> = [
  "q", "r", "y", "z", "a", "f", "p", "n", "µ", "m", "", "k", "M", "G", "T", "P", "E", "Z", "Y", "R",
  "Q",
]

const compact_suffixes: List<Text> = ["", "K", "M", "B", "T"]

// Values are shown in units of 10^`scale`, with `decimals` digits after the point. The scale is 0
// in a notation where each cell has its own.
pub type Format {
  pub readonly notation: Notation,
  pub readonly scale: Int,
  pub readonly decimals: Size,
  pub readonly width: Width,
  suffix_width: Size,  // How much of the width is kept for a prefix or an exponent.
}
  claim @notation is :scientific | :metric | :compact
    or suffix(@notation, @scale).char_count() == @suffix_width
  claim allows_scale(@notation, @scale)
  claim if @notation is :metric | :compact {
    @suffix_width <= 1
  } else {
    (@suffix_width == 0) == (@notation is :plain | :grouped or @notation is :prefix and @scale == 0)
  }

Format is Equal

pub type Width = Int where it >= 1

pub type Reading = number(Number) | too_small | outlier

pub type Kind =
  | number     // The value, rounded to the last digit shown.
  | too_small  // A value that isn't zero, but would round to it.
  | outlier    // A value that's too far from zero to fit.

pub data Cell { text: Text, kind: Kind }

// Where each cell has its own suffix, the room for it depends on the values. So a column in those
// notations gets its format from `Format.scientific` or `Format.on_ladder`.
internal fn Format.new(notation: Notation, scale: Int, decimals: Size, width: Width) -> Format {
  proved require allows_scale(notation, scale)

  Format { notation, scale, decimals, width, suffix_width: suffix(notation, scale).char_count() }
}

// Keeps room for the longest exponent among the values, so that their points line up.
internal fn Format.scientific(values: [Number], decimals: Size, width: Width) -> Format {
  format = Format.new(:scientific, 0, decimals, width)
  longest = values.map(value => format.suffix_of(format.round(value)).char_count()).max()
  Format { ..format, suffix_width: longest else format.suffix_width }
}

// Keeps room for a suffix if any of the values has one. That depends on the decimals, since 999.6
// may be 1K.
internal fn Format.on_ladder(
  ladder: Ladder,
  values: [Number],
  decimals: Size,
  width: Width,
) -> Format {
  claim every value in values { result.reserves_suffix_for(value) }

  notation: Notation = match ladder {
    :metric => :metric
    :compact => :compact
  }

  has_suffix = values.any(value => ladder.step(value, decimals) != 0)
  Format { notation, scale: 0, decimals, width, suffix_width: Int(has_suffix) }
}

// The same notation and scale, with the room for a suffix that the values need at these decimals.
// Short columns are slightly slower without `inline`.
internal inline fn Format.with_decimals(self, decimals: Size, values: [Number]) -> Format {
  proved require @notation is not :scientific
  claim every value in values { result.reserves_suffix_for(value) }

  ladder = @notation.ladder() else return Format { ..self, decimals }
  Format.on_ladder(ladder, values, decimals, @width)
}

// The power of ten that the last digit stands for in a value's cell.
internal fn Format.last_place(self, value: Number) -> Int {
  claim @notation is :scientific or result == @place_for(value)

  if @notation.ladder() is some(ladder) { return ladder.step(value, @decimals) - @decimals }
  power = if @notation is :scientific and not value.is_zero() { value.magnitude() } else { @scale }
  power - @decimals
}

internal fn Format.round(self, value: Number) -> Number {
  claim if @notation is :scientific and not value.is_zero() { result.digits.size == @decimals + 1 }

  @round_at(value, @last_place(value))
}

// Whether two values would round differently with one more decimal, whether or not that would fit.
internal fn Format.differ_with_another_decimal(self, a: Number, b: Number) -> Bool {
  finer = Format { ..self, decimals: @decimals + 1 }
  finer.round(a) != finer.round(b)
}

fn Format.round_at(self, value: Number, place: Int) -> Number {
  rounded = value.round(place)

  // 9.96e3 becomes 1.0e4, and not 10.0e3.
  has_extra_digit = @notation is :scientific and rounded.digits.size > @decimals + 1
  if has_extra_digit { value.round(place + 1) } else { rounded }
}

// The search spends most of its time here, and is several percent slower without `inline`.
internal inline fn Format.reading(self, value: Number) -> Reading {
  claim if result is :number(rounded) {
    rounds_to(value, rounded) and rounded.sign() == value.sign()
  }

  claim if result is :number(rounded) and @notation is not :scientific {
    rounded.exponent == @place_for(value)
  }

  claim (result is :too_small)
    == (@notation is not :scientific and is_under_half(value, @place_for(value)))

  claim @notation is :scientific or (result is :outlier) == @overflows(value)
  claim @notation is :scientific or (result is :too_small) == @vanishes(value)

  proof reaches_place(value, @place_for(value))
  proof reaches_place(value, value.exponent + value.digits.size - 1 - @decimals)

  // This comes before rounding, which would write out every zero of 1e1000000.
  place = @last_place(value)
  if not value.is_zero() and value.magnitude() - place >= @width { return :outlier }

  // It's the rounded number that has to fit, since 999.96 gains a digit as 1,000.0.
  rounded = @round_at(value, place)
  if rounded.is_zero() and not value.is_zero() { return :too_small }
  if @notation is :scientific and @suffix_of(rounded).char_count() > @suffix_width {
    return :outlier
  }

  if @numeral_size(rounded) + @suffix_width > @width { :outlier } else { :number(rounded) }
}

internal fn Format.cell(self, value: Number) -> Cell {
  proved require @reserves_suffix_for(value)
  claim result.text.char_count() == @width
  claim if @reading(value) is :number(rounded) { spells(result.text, @note(), rounded) }
  claim @is_true_of(result, @note(), value)
  claim is_in_notation(result.text, @notation)
  claim (mark_in(result.text) is :about_zero)
    == (result.kind is :too_small and not @can_write_bound(value.is_negative))
  claim match @reading(value) {
    :number(rounded) => result == Cell { text: @written(rounded).pad_start(@width), kind: :number }
    :too_small => result.kind is :too_small
      and any byte in result.text.bytes { byte is '<' | '>' | '~' }
    :outlier => result.kind is :outlier
      and result.text[result.text.size - 1] == if value.is_negative { '<' } else { '>' }
  }

  (text, kind) = match @reading(value) {
    :number(rounded) => (@written(rounded), Kind.number)
    :too_small => (@too_small_mark(value), Kind.too_small)
    :outlier => (@outlier_mark(value), Kind.outlier)
  }

  proof leading(repeated_byte(' ', @width - text.char_count()), text, @note())
  proof {
    if @reading(value) is :number(rounded) { length_bounds(rounded.digits) }
  }

  proof padding_keeps_mark(@width - text.char_count(), text)
  Cell { text: text.pad_start(@width), kind }
}

// What the heading has to say for the cells to be read correctly.
internal fn Format.note(self) -> Text? {
  claim power_of_note(result) == some(if @notation is :plain | :grouped { @scale } else { 0 })

  cells_give_scale = @notation is not :plain | :grouped
  if @scale == 0 or cells_give_scale { return none }
  name = match @scale.abs() {
    3 => "thousand"
    6 => "million"
    9 => "billion"
    12 => "trillion"
    else => return "in units of 1e{@scale}"
  }

  if @scale > 0 { "in {name}s" } else { "in {name}ths" }
}

// A true bound, such as <0.01 or >-0.01, or else as much of ~0 as there's room for.
fn Format.too_small_mark(self, value: Number) -> Text {
  proved require @notation is not :scientific and is_under_half(value, @place_for(value))
  proved require @vanishes(value), @reserves_suffix_for(value)
  claim @marks_too_small(result, @note(), value) and result.char_count() <= @width
  claim is_in_notation(result, @notation)
  claim (mark_in(result) is :about_zero) == not @can_write_bound(value.is_negative)

  proof leading(
    if value.is_negative { ">" } else { "<" },
    @written(@least(value.is_negative)),
    @note(),
  )
  if not @can_write_bound(value.is_negative) {
    return if @width >= 2 { "~0" } else { "~" }
  }

  (if value.is_negative { ">" } else { "<" }) + @written(@least(value.is_negative))
}

// Whether a value that's too small is marked by a bound, such as <0.01, and not by ~0.
internal fn Format.can_write_bound(self, is_negative: Bool) -> Bool {
  1 + @numeral_size(@least(is_negative)) + @suffix_width <= @width
}

// The number nearest to zero, on one side of it, that a shared scale or a ladder can show.
fn Format.least(self, is_negative: Bool) -> Number {
  Number.power_of_ten((@notation.ladder()?.lowest else @scale) - @decimals, is_negative)
}

// This has no digits, since a bound that fits, such as >999, would look smaller than a cell of
// 5000.
fn Format.outlier_mark(self, value: Number) -> Text {
  claim points_away(result, value) and 1 <= result.size <= @width
  claim result[result.size - 1] == if value.is_negative { '<' } else { '>' }

  (if value.is_negative { "<" } else { ">" }).repeat(min(3, @width))
}

fn Format.written(self, rounded: Number) -> Text {
  proved require if @notation.ladder() is some(ladder) {
    ladder.has_step(rounded.exponent + @decimals)
  } else {
    @notation is :scientific or rounded.exponent == @scale - @decimals
  }

  claim spells(result, @note(), rounded) and mark_in(result) is :unmarked
  claim result.starts_with(@numeral(rounded))
  claim is_in_notation(result, @notation)
  claim numeral_in(result) == @numeral(rounded) and suffix_start(result) == @numeral_size(rounded)
  claim if @suffix_of(rounded).char_count() <= @suffix_width {
    result.char_count() == @numeral_size(rounded) + @suffix_width
  }

  (numeral, suffix_text) = (@numeral(rounded), @suffix_of(rounded))
  proof splitting(
    numeral,
    suffix_text,
    repeated_byte(' ', @suffix_width - suffix_text.char_count()),
  )
  proof counting_characters(numeral, suffix_text.pad_end(@suffix_width))
  numeral + suffix_text.pad_end(@suffix_width)
}

fn Format.suffix_of(self, rounded: Number) -> Text {
  suffix(@notation, rounded.exponent + @decimals)
}

// What follows the digits, to say that they're in units of 10^`power`.
fn suffix(notation: Notation, power: Int) -> Text {
  claim is_suffix(result) and is_in_notation(result, notation)
  claim if notation is not :prefix | :metric | :compact or power % 3 == 0 {
    power_of_suffix(result) == some(if notation is :plain | :grouped { 0 } else { power })
  }

  match notation {
    :plain | :grouped => ""
    :prefix | :metric => prefixes[(power + max_prefix_scale) / 3]
    :compact => compact_suffixes[power / 3]
    :exponent | :scientific => "e{power}"
  }
}

// The sign, digits, commas and point of a number that's been rounded for this format.
fn Format.numeral(self, rounded: Number) -> Text {
  claim result.size == @numeral_size(rounded)
  claim value_of(digits_in(result)) == value_of(rounded.digits)
  claim (result[0] == '-') == rounded.is_negative
  claim @decimals > 0 or not result.bytes.has('.')
  claim @decimals == 0 or result[result.size - @decimals - 1] == '.'
  claim is_numeric(result) and has_digit(result) and count_in(result) == rounded.count()
  claim point_in(result) == result.size - @decimals - Int(@decimals > 0)
  claim decimals_in(result) == @decimals
  claim is_in_notation(result, @notation)

  digits = "0".repeat(@decimals + 1 - rounded.digits.size) + rounded.digits
  point = digits.size - @decimals
  var text: Text = if rounded.is_negative { "-" } else { "" }
  if @notation is :grouped { text += with_commas(digits[..point]) } else { text += digits[..point] }
  if @decimals > 0 { text += "." + digits[point..] }
  proof {
    prove digits_in(digits.bytes[..point]) == digits.bytes[..point]
    prove digits_in(digits.bytes[point..]) == digits.bytes[point..]
    prove digits_in(text) == digits.bytes
    leading_zeros("0".repeat(@decimals + 1 - rounded.digits.size), rounded.digits)
  }

  text
}

fn Format.numeral_size(self, rounded: Number) -> Int {
  whole = max(rounded.digits.size - @decimals, 1)
  commas = if @notation is :grouped { (whole - 1) / 3 } else { 0 }
  fraction = if @decimals > 0 { 1 + @decimals } else { 0 }
  Int(rounded.is_negative) + whole + commas + fraction
}

fn with_commas(digits: Str) -> Text {
  claim digits.size == 0
    or result.size == digits.size + (digits.size - 1) / 3 and result[0] == digits[0]
  claim digits_in(result) == digits_in(digits)
  claim every byte in result.bytes { byte == ',' or digits.bytes.has(byte) }

  var text = ""
  for at, digit in digits.bytes {
    invariant if at == 0 {
      text.size == 0
    } else {
      text.size == at + (digits.size - 1) / 3 - (digits.size - at) / 3 and text[0] == digits[0]
    }

    if at > 0 and (digits.size - at) % 3 == 0 { text.push(',') }
    text.push(digit)
  }

  text
}

// A value overflows exactly when its text would be too long, if it were written like the others.
pub proof fn overflowing_is_not_fitting(format: Format, value: Number) {
  require format.notation is not :scientific, not format.vanishes(value)
  require format.reserves_suffix_for(value)

  claim if format.round(value) returns rounded and format.written(rounded) returns text {
    format.overflows(value) == (text.char_count() > format.width)
  }
}

// The claims are written in terms of these definitions, which never run.

pub spec fn allows_scale(notation: Notation, scale: Int) -> Bool {
  scale % 3 == 0 and match notation {
    :plain | :grouped | :exponent => true
    :prefix => -30 <= scale <= 30
    :scientific | :metric | :compact => scale == 0
  }
}

// Whether a text has no comma or letter that belongs to another notation.
pub spec fn is_in_notation(text: [u8], notation: Notation) -> Bool {
  every byte in text {
    match byte {
      ',' => notation is :grouped
      'e' => notation is :exponent | :scientific
      'K' | 'B' => notation is :compact
      'M' | 'T' => notation is :prefix | :metric | :compact
      else => byte < 'A' or byte == '~' or notation is :prefix | :metric
    }
  }
}

// What the last digit of a value's cell stands for, in any notation but scientific.
internal spec fn Format.place_for(self, value: Number) -> Int {
  ladder = @notation.ladder() else return @scale - @decimals
  ladder.step_for(value, @decimals) - @decimals
}

// On a ladder, a value that isn't on the bare step needs room for its suffix.
internal spec fn Format.reserves_suffix_for(self, value: Number) -> Bool {
  ladder = @notation.ladder() else return true
  @suffix_width == 1 or ladder.step_for(value, @decimals) == 0
}

internal spec fn Format.fits_if_on_ladder(self, value: Number) -> Bool {
  ladder = @notation.ladder() else return true
  not @overflows(value) or rounds_to_thousands(value, ladder.top, @decimals)
}

internal spec fn Format.is_true_of(self, cell: Cell, note: Text?, value: Number) -> Bool {
  match cell.kind {
    :number => @shows(cell.text, note, value)
    :too_small => @marks_too_small(cell.text, note, value)
    :outlier => points_away(cell.text, value) and (@notation is :scientific or @overflows(value))
  }
}

// Whether a cell's text and the note give the value, rounded and lined up as this format says.
spec fn Format.shows(self, text: [u8], note: Text?, value: Number) -> Bool {
  mark_in(text) is :unmarked
    and figure_in(text, note) is some(figure)
    and figure.is_nearest_to(value)
    and (@notation is :scientific or figure.place == @place_for(value))
    and decimals_in(numeral_in(text)) == @decimals
    and point_column(text) == @width - @suffix_width - @decimals - Int(@decimals > 0)
}

// Whether a value would round to zero, and its cell says so: by ~0, or by a bound of one step
// that's on the value's side of zero and points back to it.
spec fn Format.marks_too_small(self, text: [u8], note: Text?, value: Number) -> Bool {
  place = @place_for(value)
  is_under_half(value, place) and match mark_in(text) {
    :about_zero => true
    :under => not value.is_negative and figure_in(text, note) == some(Figure { count: 1, place })
    :over => value.is_negative and figure_in(text, note) == some(Figure { count: -1, place })
    else => false
  }
}

// Whether a value, once it's rounded at a shared scale or on its step, is too long for the width.
internal spec fn Format.overflows(self, value: Number) -> Bool {
  whole = max(value.rounded_length(@place_for(value)) - @decimals, 1)
  commas = if @notation is :grouped { (whole - 1) / 3 } else { 0 }
  needed = Int(value.is_negative) + whole + commas + Int(@decimals > 0) + @decimals + @suffix_width
  needed > @width and not @vanishes(value)
}

internal spec fn Format.vanishes(self, value: Number) -> Bool {
  value.digits.size > 0 and value.rounded_length(@place_for(value)) == 0
}

spec fn points_away(text: [u8], value: Number) -> Bool {
  if value.is_negative { mark_in(text) is :far_below } else { mark_in(text) is :far_above }
}

// Whether a reader gets this number from a cell's text and the note, down to its last digit.
pub spec fn spells(text: [u8], note: Text?, number: Number) -> Bool {
  figure_in(text, note) == some(Figure { count: number.count(), place: number.exponent })
}

// Whether a value isn't zero, but is less than half of 10^`place` from it.
spec fn is_under_half(value: Number, place: Int) -> Bool {
  unit = min(value.exponent, place)
  0 < 2 * value.size_in(unit) < pow10(place - unit)
}

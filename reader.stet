// What a cell and a note say to a person, going by their text alone. The claims are written in
// terms of these definitions, which never run and share nothing with the code that writes the text.

part proofs/reader

import ./number { Number, value_of }

// `count` × 10^`place`, where `place` is what the last digit stands for.
pub spec data Figure { count: Int, place: Int }

// Whether the figure has the value's sign, and is within half of its last digit of it. A tie goes
// away from zero.
pub spec fn Figure.is_nearest_to(self, value: Number) -> Bool {
  unit = min(value.exponent, @place)
  step = pow10(@place - unit)
  -step < 2 * (@count.abs() * step - value.size_in(unit)) <= step and @count.sign() == value.sign()
}

// The figure in a cell, with its prefix or exponent and the note both applied.
pub spec fn figure_in(text: [u8], note: Text?) -> Figure? {
  opaque
  numeral = numeral_in(text)
  power = (try power_of_suffix(suffix_in(text))) + (try power_of_note(note))
  Figure { count: count_in(numeral), place: power - decimals_in(numeral) }
}

pub spec type Mark =
  | unmarked    // 1.25
  | under       // <0.01
  | over        // >-0.01
  | about_zero  // ~0
  | far_below   // <<<
  | far_above   // >>>
  | garbled

pub spec fn mark_in(text: [u8]) -> Mark {
  match (text.has('<'), text.has('>'), text.has('~'), has_digit(text)) {
    (false, false, false, true) => :unmarked
    (true, false, false, true) => :under
    (false, true, false, true) => :over
    (false, false, true, _) if not text.any(byte => '1' <= byte <= '9') => :about_zero
    (true, false, false, false) => :far_below
    (false, true, false, false) => :far_above
    else => :garbled
  }
}

pub spec fn has_digit(text: [u8]) -> Bool {
  any byte in text { '0' <= byte <= '9' }
}

// A cell is some padding and perhaps < or >, then a numeral, and then a suffix from its first
// letter. If it has no letter, it may end in a space instead.
pub spec fn numeral_in(text: [u8]) -> [u8] {
  body = text[..suffix_start(text)]
  body[(body.find_where(byte => not is_lead(byte)) else body.size)..]
}

pub spec fn suffix_in(text: [u8]) -> [u8] {
  rest = text[suffix_start(text)..]
  rest[..rest.find_where(byte => byte == ' ') else rest.size]
}

pub spec fn suffix_start(text: [u8]) -> Int {
  ends_in_space = text.size > 0 and text[text.size - 1] == ' '
  text.find_where(byte => byte >= 'A') else (text.size - Int(ends_in_space))
}

pub spec fn is_lead(byte: u8) -> Bool { byte is ' ' | '<' | '>' }

pub spec fn is_numeric(text: [u8]) -> Bool {
  every byte in text { byte is '-' | ',' | '.' | '0'..='9' }
}

pub spec fn is_suffix(text: [u8]) -> Bool {
  (text.size == 0 or text[0] >= 'A') and every byte in text { not is_lead(byte) and byte != '~' }
}

pub spec fn digits_in(text: [u8]) -> [u8] { text.filter(byte => '0' <= byte <= '9') }

pub spec fn count_in(numeral: [u8]) -> Int {
  size = value_of(digits_in(numeral))
  if numeral.starts_with("-") { -size } else { size }
}

// Where the point is, or where it would be.
pub spec fn point_in(numeral: [u8]) -> Int {
  numeral.find_where(byte => byte == '.') else numeral.size
}

// How many characters of a cell come before its point. They're all ASCII.
pub spec fn point_column(text: [u8]) -> Int {
  suffix_start(text) - numeral_in(text).size + point_in(numeral_in(text))
}

pub spec fn decimals_in(numeral: [u8]) -> Int { digits_in(numeral[point_in(numeral)..]).size }

pub spec fn power_of_suffix(suffix: [u8]) -> Int? {
  if suffix.starts_with("e") { return parsed_int(suffix[1..]) }
  match suffix {
    "q" => -30
    "r" => -27
    "y" => -24
    "z" => -21
    "a" => -18
    "f" => -15
    "p" => -12
    "n" => -9
    "µ" => -6
    "m" => -3
    "" => 0
    "k" | "K" => 3
    "M" => 6
    "G" | "B" => 9
    "T" => 12
    "P" => 15
    "E" => 18
    "Z" => 21
    "Y" => 24
    "R" => 27
    "Q" => 30
    else => none
  }
}

pub spec fn power_of_note(note: Text?) -> Int? {
  words = note else return 0
  match words {
    "in trillionths" => -12
    "in billionths" => -9
    "in millionths" => -6
    "in thousandths" => -3
    "in thousands" => 3
    "in millions" => 6
    "in billions" => 9
    "in trillions" => 12
    else => parsed_int(try words.bytes.strip_prefix("in units of 1e"))
  }
}

// Whether a reader would take the first cell for a smaller value than the second.
pub spec fn looks_smaller(a: [u8], b: [u8], note: Text?) -> Bool {
  if mark_in(a) is not :unmarked or mark_in(b) is not :unmarked { return rank(a) < rank(b) }
  figure_in(a, note) is some(low) and figure_in(b, note) is some(high) and low.is_below(high)
}

// Where a cell goes on the number line, by its mark and its sign.
pub spec fn rank(text: [u8]) -> Int {
  match mark_in(text) {
    :far_below => -3
    :over => -1
    :about_zero | :garbled => 0
    :under => 1
    :far_above => 3
    :unmarked => 2 * count_in(numeral_in(text)).sign()
  }
}

pub spec fn Figure.is_below(self, other: Figure) -> Bool {
  unit = min(@place, other.place)
  @count * pow10(@place - unit) < other.count * pow10(other.place - unit)
}

// Lemmas that find the parts of a cell again, once they've been joined.

part of reader

pub proof fn splitting(numeral: [u8], suffix: [u8], padding: [u8]) {
  require is_numeric(numeral), numeral.size > 0, is_suffix(suffix)
  require every byte in padding { byte == ' ' }
  require suffix.size > 0 or padding.size <= 1

  spec text = numeral + suffix + padding
  claim suffix_start(text) == numeral.size
  claim numeral_in(text) == numeral and suffix_in(text) == suffix
}

// Spaces, < and > in front of a figure don't change it.
pub proof fn leading(lead: [u8], text: [u8], note: Text?) {
  require text.size > 0, every byte in lead { is_lead(byte) }
  claim suffix_start(lead + text) == lead.size + suffix_start(text)
  claim numeral_in(lead + text) == numeral_in(text)
  claim figure_in(lead + text, note) == figure_in(text, note)
}

pub proof fn padding_keeps_mark(count: Int, text: [u8]) {
  claim mark_in(repeated_byte(' ', count) + text) == mark_in(text)
}

pub proof fn counting_characters(numeral: [u8], rest: [u8]) {
  require is_numeric(numeral)
  decreases numeral.size + rest.size
  claim (numeral + rest).char_count() == numeral.size + rest.char_count()

  if rest.size > 0 {
    counting_characters(numeral, rest[..rest.size - 1])
  } else if numeral.size > 0 {
    counting_characters(numeral[..numeral.size - 1], rest)
  }
}

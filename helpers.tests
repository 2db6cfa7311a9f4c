import decimal { Unbounded }
import ./narrow { Column, Decimals, Notation }
import ./number { Number }

pub fn exact(text: Str) -> Unbounded { Unbounded.read(text) else panic("a test's number is valid") }

pub fn number_of(text: Str) -> Number { Number.of(exact(text)) }

pub fn column(
  values: Str,
  width: Int,
  notations: [Notation],
  min_decimals: Decimals = 0,
) -> Column {
  narrow.fit(values.words().map(exact), width, notations, min_decimals)
}

// The cells between bars, and then the note.
pub fn shown(values: Str, width: Int, notations: [Notation], min_decimals: Decimals = 0) -> Text {
  fitted = column(values, width, notations, min_decimals)
  "|{fitted.cells.map(cell => cell.text).join("|")}|{fitted.note else ""}"
}

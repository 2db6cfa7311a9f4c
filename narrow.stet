// Chooses one notation, scale and precision for a column of numbers, so that they fit a width, line
// up and can still be told apart.

pub module

import decimal { Unbounded }
import ./cells
import ./choose
import ./extra_decimals
import ./number { Number }
import ./survey { dwarfs_most }
import ./tiny

pub type Width = cells.Width
pub type Decimals = extra_decimals.Decimals
pub type Notation = cells.Notation
pub type Format = cells.Format
pub type Cell = cells.Cell
pub type Kind = cells.Kind

pub data Column {
  cells: List<Cell>,  // One for each value, in the same order.
  // Such as "in thousands". The cells are misread without it, so put it in the heading.
  note: Text?,
  outliers: List<Outlier>,  // The values whose cells are only >>> or <<<, to list below the column.
  format: Format,
}

// `index` is the value's position in the column, from 0.
pub data Outlier { index: Size, value: Unbounded }

pub type Problem = no_notations | too_narrow(Int)

pub Problem is Shown {
  fn text(self) -> Text {
    match self {
      :no_notations => "no notation is permitted"
      :too_narrow(width) => "no permitted notation can show these values in a width of {width}"
    }
  }
}

// Formats the values as cells of exactly `width` characters. List the notations that you like best
// first, since that decides between formats that show the values equally well.
//
// For prices, give a `min_decimals` of 2, so that 19.9 shows as 19.90. A column gets them all or
// stays as it is. It stays if it has no room for them, a scale other than 0, or exponents.
pub fn fit(
  values: [Unbounded],
  width: Int,
  notations: [Notation],
  min_decimals: Decimals = 0,
) -> Column fails Problem {
  claim (fails :no_notations) == notations.is_empty()

  // The count plays no part in whether a column is refused, or in which format it starts from.
  claim if width >= 1 and not notations.is_empty() {
    found = if succeeds { some(result.format) } else { none }
    choose.follows_usual_format(found, exact_numbers(values), width, notations, min_decimals)
  } else {
    fails
  }

  // With a ladder, values are never refused for being too small.
  claim if width >= 1 and fails {
    tiny.ladder_for_tiny(exact_numbers(values), width, notations) is none
  }

  claim if succeeds { result.cells.size == values.size }
  claim if succeeds {
    every cell in result.cells { cell.text.char_count() == width }
  }

  claim if succeeds { notations.has(result.format.notation) }
  claim if succeeds {
    every cell in result.cells { cells.is_in_notation(cell.text, result.format.notation) }
  }

  claim if succeeds {
    every value in values { Number.of(value).stands_for(value) }
  }

  // Every cell is true of its value, to someone who sees only its text and the note.
  claim if succeeds {
    every index, cell in result.cells {
      result.format.is_true_of(cell, result.note, Number.of(values[index]))
    }
  }

  // One format makes every cell, so what's proved of formats holds for the column.
  claim if succeeds {
    every index, cell in result.cells {
      number = Number.of(values[index])
      result.format.reserves_suffix_for(number)
        and result.format.cell(number) returns _
        and cell == result.format.cell(number)
    }
  }

  claim if succeeds {
    result.format.note() returns _ and result.note == result.format.note()
  }

  // Only a value that's far beyond most is set apart, and scientific notation has no marks.
  claim if succeeds {
    every index, cell in result.cells {
      cell.kind is not :outlier or dwarfs_most(Number.of(values[index]), exact_numbers(values))
    }
  }

  claim if succeeds and result.format.notation is :scientific {
    every cell in result.cells { cell.kind is :number }
  }

  // On a ladder, a value also has to be off its top to be set apart.
  claim if succeeds {
    every value in values { result.format.fits_if_on_ladder(Number.of(value)) }
  }

  // A column is never reduced to marks and zeros, unless it's tiny and would otherwise be refused.
  claim if succeeds and any value in values { Number.of(value).digits.size > 0 } {
    choose.is_last_resort(result.format.notation, exact_numbers(values), width, notations)
      or any index, cell in result.cells {
        cell.kind is :number and Number.of(values[index]).digits.size > 0
      }
  }

  // No value is hidden without being handed back.
  claim if succeeds {
    every index, cell in result.cells {
      (cell.kind is :outlier) == any outlier in result.outliers { outlier.index == index }
    }
  }

  claim if succeeds {
    every outlier in result.outliers {
      outlier.index < values.size and outlier.value == values[outlier.index]
    }
  }

  // They come back once each, in the order of their rows.
  claim if succeeds {
    every at in 1..result.outliers.size {
      result.outliers[at - 1].index < result.outliers[at].index
    }
  }

  if notations.is_empty() { fail :no_notations }
  if width < 1 { fail :too_narrow(width) }

  numbers = exact_numbers(values)
  format = choose.best_format(numbers, width, notations, min_decimals) else fail :too_narrow(width)
  shown = numbers.map(number => format.cell(number))
  var outliers = List<Outlier>()
  for index, cell in shown {
    invariant every row in 0..index {
      (shown[row].kind is :outlier) == any outlier in outliers { outlier.index == row }
    }

    if cell.kind is :outlier { outliers.push(Outlier { index, value: values[index] }) }
  }

  Column { cells: shown, note: format.note(), outliers, format }
}

fn exact_numbers(values: [Unbounded]) -> List<Number> {
  claim result.size == values.size
  claim every index, number in result { number == Number.of(values[index]) }

  values.map(Number.of)
}

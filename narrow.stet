// Chooses one notation, scale and precision for a column of numbers, so that they fit a width, line
// up and can still be told apart.

pub module

part promises

import decimal { Unbounded }
import ./cells
import ./choose
import ./extra_decimals
import ./number { Number }
import ./survey { dwarfs_most }
import ./tiny

pub type Width = cells.Width
pub type Decimals = extra_decimals.Decimals
pub type Notation = cells.Notation
pub type Format = cells.Format
pub type Cell = cells.Cell
pub type Kind = cells.Kind

pub data Column {
  cells: List<Cell>,  // One for each value, in the same order.
  // Such as "in thousands". The cells are misread without it, so put it in the heading.
  note: Text?,
  outliers: List<Outlier>,  // The values whose cells are only >>> or <<<, to list below the column.
  format: Format,
}

// `index` is the value's position in the column, from 0.
pub data Outlier { index: Size, value: Unbounded }

pub type Problem = no_notations | too_narrow(Int)

pub Problem is Shown {
  fn text(self) -> Text {
    match self {
      :no_notations => "no notation is permitted"
      :too_narrow(width) => "no permitted notation can show these values in a width of {width}"
    }
  }
}

// Formats the values as cells of exactly `width` characters. List the notations that you like best
// first, since that decides between formats that show the values equally well.
//
// For prices, give a `min_decimals` of 2, so that 19.9 shows as 19.90. A column gets them all or
// stays as it is. It stays if it has no room for them, a scale other than 0, or exponents.
pub fn fit(
  values: [Unbounded],
  width: Int,
  notations: [Notation],
  min_decimals: Decimals = 0,
) -> Column fails Problem {
  // When it refuses. With a ladder, values are never refused for being too small.
  claim (fails :no_notations) == notations.is_empty()
  claim if width >= 1 and fails {
    tiny.ladder_for_tiny(exact_numbers(values), width, notations) is none
  }

  // `min_decimals` plays no part in whether it refuses, or in which format it starts from.
  claim if width >= 1 and not notations.is_empty() {
    found = if succeeds { some(result.format) } else { none }
    choose.follows_usual_format(found, exact_numbers(values), width, notations, min_decimals)
  } else {
    fails
  }

  // What a column is like. promises.stet spells these out.
  claim if succeeds { result.has_a_cell_for_each(values, width) }
  claim if succeeds { result.keeps_to_one_of(notations) }
  claim if succeeds { result.comes_from_its_format(values) }
  claim if succeeds { result.is_true_of(values) }
  claim if succeeds { result.shows_a_number(values, width, notations) }
  claim if succeeds { result.sets_apart_only_what_it_may(values) }
  claim if succeeds { result.hands_back_outliers(values) }

  if notations.is_empty() { fail :no_notations }
  if width < 1 { fail :too_narrow(width) }

  numbers = exact_numbers(values)
  format = choose.best_format(numbers, width, notations, min_decimals) else fail :too_narrow(width)
  shown = numbers.map(number => format.cell(number))
  var outliers = List<Outlier>()
  for index, cell in shown {
    if cell.kind is :outlier { outliers.push(Outlier { index, value: values[index] }) }
  }

  Column { cells: shown, note: format.note(), outliers, format }
}

fn exact_numbers(values: [Unbounded]) -> List<Number> {
  claim result.size == values.size
  claim every index, number in result { number == Number.of(values[index]) }

  values.map(Number.of)
}

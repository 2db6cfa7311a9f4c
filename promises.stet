// What `fit` promises of each column that it returns. These definitions never run. The promises
// that compare two cells or two columns are in proved.stet.

part of narrow

// There's a cell for each value, and it's exactly as long as the width.
spec fn Column.has_a_cell_for_each(self, values: [Unbounded], width: Int) -> Bool {
  @cells.size == values.size and every cell in @cells { cell.text.char_count() == width }
}

// The notation is a permitted one, and no cell has a comma or a letter that belongs to another.
spec fn Column.keeps_to_one_of(self, notations: [Notation]) -> Bool {
  notations.has(@format.notation)
    and every cell in @cells { cells.is_in_notation(cell.text, @format.notation) }
}

// One format makes the note and every cell, so what's proved of formats holds for the column.
spec fn Column.comes_from_its_format(self, values: [Unbounded]) -> Bool {
  @format.note() returns _ and @note == @format.note() and every index, cell in @cells {
    number = Number.of(values[index])
    @format.reserves_suffix_for(number)
      and @format.cell(number) returns _
      and cell == @format.cell(number)
  }
}

// Every cell is true of its value, to someone who sees only its text and the note. The promises
// speak of a value by its `Number`, so this also says that `Number.of` doesn't change it.
spec fn Column.is_true_of(self, values: [Unbounded]) -> Bool {
  (every value in values { Number.of(value).stands_for(value) })
    and every index, cell in @cells { @format.is_true_of(cell, @note, Number.of(values[index])) }
}

// A column is never reduced to marks and zeros, unless it's tiny and would otherwise be refused.
spec fn Column.shows_a_number(
  self,
  values: [Unbounded],
  width: Width,
  notations: [Notation],
) -> Bool {
  if any value in values { Number.of(value).digits.size > 0 } {
    choose.is_last_resort(@format.notation, exact_numbers(values), width, notations)
      or any index, cell in @cells {
        cell.kind is :number and Number.of(values[index]).digits.size > 0
      }
  }
}

// Only a value that's far beyond most is set apart, and on a ladder it also has to be off the top.
// Scientific notation has no marks at all.
spec fn Column.sets_apart_only_what_it_may(self, values: [Unbounded]) -> Bool {
  every index, cell in @cells {
    number = Number.of(values[index])
    (cell.kind is not :outlier or dwarfs_most(number, exact_numbers(values)))
      and @format.fits_if_on_ladder(number)
      and (@format.notation is not :scientific or cell.kind is :number)
  }
}

// Just the values that are set apart come back, exactly, once each and in the order of their rows.
spec fn Column.hands_back_outliers(self, values: [Unbounded]) -> Bool {
  are_listed = every index, cell in @cells {
    (cell.kind is :outlier) == any outlier in @outliers { outlier.index == index }
  }

  are_exact = every outlier in @outliers {
    outlier.index < values.size and outlier.value == values[outlier.index]
  }

  are_in_order = every at in 1..@outliers.size { @outliers[at - 1].index < @outliers[at].index }
  are_listed and are_exact and are_in_order
}

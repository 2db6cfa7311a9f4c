// Compares `fit` with the slow model, to show that its search never skips a format that would have
// won.

import narrow { Cell }
import ./model { Choice, all_choices, best_choice, choice_for_tiny, is_sparse, ordinary_values }
import ./samples { Sample, Shape }

fn check_choice(sample: Sample) {
  (fitted, best) = (sample.fit(), best_choice(sample))
  chosen = fitted.map(column => Choice {
    notation: column.format.notation,
    scale: column.format.scale,
    decimals: column.format.decimals,
    unit: sample.unit,
  })

  expect chosen == best
  expect fitted?.cells == best.map(choice => choice.cells(sample))
}

test "3,000 fixed clustered columns get the best format" {
  check_choice(Sample.clustered(u64(each(0..3000))))
}

test "every clustered column gets the best format" (seed: u64) {
  check_choice(Sample.clustered(seed))
}

test "300 fixed large columns get the best format" { check_choice(Sample.large(u64(each(0..300)))) }

test "every large column gets the best format" (seed: u64) { check_choice(Sample.large(seed)) }

test "1,000 fixed layered columns get the best format" {
  check_choice(Sample.layered(u64(each(0..1000))))
}

test "every layered column gets the best format" (seed: u64) { check_choice(Sample.layered(seed)) }

test "1,000 fixed lopsided columns get the best format" {
  check_choice(Sample.lopsided(u64(each(0..1000))))
}

test "every lopsided column gets the best format" (seed: u64) {
  check_choice(Sample.lopsided(seed))
}

test "5,000 fixed stepped columns get the best format" {
  check_choice(Sample.stepped(u64(each(0..5000))))
}

test "every stepped column gets the best format" (seed: u64) { check_choice(Sample.stepped(seed)) }

test "3,000 fixed columns of prices get the best format" {
  check_choice(Sample.priced(u64(each(0..3000))))
}

test "every column of prices gets the best format" (seed: u64) { check_choice(Sample.priced(seed)) }

test "3,000 fixed borderline columns get the best format" {
  check_choice(Sample.borderline(u64(each(0..3000))))
}

test "every borderline column gets the best format" (seed: u64) {
  check_choice(Sample.borderline(seed))
}

test "a column gets the best format, whichever far values come and go with a decimal" {
  hundredths: List<i128> = [99_96, 100_50, 999_60, 999_96, 1000_50, 9999_96, 5_000_000_000_00]
  far = hundredths + hundredths.map(size => -size)
  first = each(0..far.size)
  second = each(first..far.size)
  values: List<i128> = [110, 120, 130, 140, far[first], far[second], far[each(second..far.size)]]
  check_choice(Sample { values, unit: -2, width: each(4..=7), notations: [each(:plain, :grouped)] })
}

test "3,000 fixed tiny columns get the best format" {
  check_choice(Sample.tiny(u64(each(0..3000))))
}

test "every tiny column gets the best format" (seed: u64) { check_choice(Sample.tiny(seed)) }

test "every column with min_decimals gets the best format" (seed: u64) {
  check_choice(each(Shape.all).draw_with_min_decimals(seed))
}

// A slow test has only so many runs to share among its shapes. So each check below spends a test on
// just these, and the last test gives every shape a shorter turn.
const closely_searched: List<Shape> = [:clustered, :layered, :lopsided, :stepped]

// If any format tells every value apart, and hides none but those far beyond the rest, the column
// is accepted. No two values look alike, unless that format is sparse and the column's isn't. This
// doesn't go by the model's rules for choosing.
fn check_no_needless_loss(sample: Sample) {
  ordinary = ordinary_values(sample.values)
  different = Set.of(sample.values).size
  for choice in all_choices(sample) {
    cells = choice.cells(sample)
    var has_digits = false, sets_apart_only_far_values = true
    for row, value in sample.values {
      if value != 0 and cells[row].kind is :number { has_digits = true }
      if cells[row].kind is :outlier and not choice.may_set_apart(value, ordinary) {
        sets_apart_only_far_values = false
      }
    }

    if has_digits
        and sets_apart_only_far_values
        and choice.told_apart(sample.values, cells) == different {
      column = sample.fit() else panic("a column that some format suits is accepted")
      if is_sparse(sample.values, cells) and not is_sparse(sample.values, column.cells) { continue }
      expect Set.of(column.cells.map(cell => cell.text)).size == different
      return
    }
  }
}

test "1,000 fixed columns lose no difference where a format keeps them all" {
  check_no_needless_loss(Sample.layered(u64(each(0..1000))))
}

test "no column loses a difference where a format keeps them all" (seed: u64) {
  check_no_needless_loss(each(closely_searched).draw(seed))
}

// A column is accepted if any format will do, or it's all too small for a ladder. If a format that
// will do shows a quarter of the nonzero rows as numbers, so does the column. This doesn't go by
// the model's comparison either.
fn check_not_blanked_out(sample: Sample) {
  ordinary = ordinary_values(sample.values)
  possible = all_choices(sample).filter_map(choice => {
    cells = choice.cells(sample)
    if choice.will_do(sample.values, ordinary, cells) { count_marks(cells) } else { none }
  })

  fitted = sample.fit()
  expect (fitted is none) == (possible.is_empty() and choice_for_tiny(sample) is none)

  most_marks = 3 * sample.values.count(value => value != 0) / 4
  if fitted is some(column) and possible.any(marks => marks <= most_marks) {
    expect count_marks(column.cells) <= most_marks
  }
}

fn count_marks(cells: [Cell]) -> Int { cells.count(cell => cell.kind is not :number) }

test "1,000 fixed columns show a quarter of their nonzero rows where a format can" {
  check_not_blanked_out(Sample.lopsided(u64(each(0..1000))))
}

test "every column shows a quarter of its nonzero rows where a format can" (seed: u64) {
  check_not_blanked_out(each(closely_searched).draw(seed))
}

test "min_decimals costs 1,000 fixed columns no difference, and blanks none out" {
  sample = Sample.priced(u64(each(0..1000)))
  check_no_needless_loss(sample)
  check_not_blanked_out(sample)
}

test "no shape of column loses a difference needlessly, or is blanked out" (seed: u64) {
  sample = each(Shape.all).draw(seed)
  check_no_needless_loss(sample)
  check_not_blanked_out(sample)
}

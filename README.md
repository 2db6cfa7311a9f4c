# narrow
This Stet package fits a column of numbers into a few characters, as a dashboard or a terminal report has to. You give it the values, a width and the notations that you permit. It chooses one *format* for the whole column, which is a notation, a scale and a count of decimals, so that the numbers line up and as many as possible can be told apart.

## Getting started
Add the package to your project with `stet add PATH_TO_THIS_FOLDER local/narrow`. Then save this program as src/main.stet, and run it with `stet run src/main.stet`.

```stet
import decimal { Unbounded }
import local/narrow

fn main() {
  sales = [1_250_000, 1_310_000, 48_200_000, 40, 9_000_000_000_000]
  column = narrow.fit(sales.map(Unbounded.of_int), width: 7, notations: [:grouped, :prefix])

  Console.print(if column.note is some(note) { "Sales, {note}" } else { "Sales" })
  for cell in column.cells { Console.print(cell.text) }
  for outlier in column.outliers { Console.print("Row {outlier.index + 1} is {outlier.value}") }
}
```
```text
Sales, in millions
   1.25
   1.31
  48.20
  <0.01
    >>>
Row 5 is 9000000000000
```

Every cell is 7 characters wide, and the *note* "in millions" gives their scale. The 40 would round to zero, so it's marked as too small to show. The last value would leave no room for the digits of the others, so it's set apart and listed below them.

Values are std's exact `decimal.Unbounded`, and may be of any size. Make them with `Unbounded.read("12.50")`, `of_int`, `of_float`, or `of` for a Decimal. To see more columns, run `stet run demo/main.stet` in this folder.

## Cells
`column.cells` has one cell for each value, in the same order, padded to exactly the width. There are three kinds.

| `cell.kind` | `cell.text` | Meaning |
|-|-|-|
| `:number` | `48.20` | This is the value, rounded to the last digit shown. Ties go away from zero. |
| `:too_small` | `<0.01` or `>-0.01` | The value is *too small*: it isn't zero, but would round to it. The cell gives a *bound* that the value is within. If that doesn't fit, the cell is `~0`, or `~` in a width of 1. |
| `:outlier` | `>>>`, or `<<<` if negative | The value is *set apart*: it doesn't fit, and is handed back exactly in `column.outliers`. In a width of 1 or 2, the cell has just that many arrows. |

A cell of the last two kinds is a *mark*. A value can only be set apart if it's more than ten times the median size of the nonzero values. All the others are *ordinary*, and have to fit or be marked as too small. At least one nonzero value has to show as a number, if there are any. A format that manages all that *will do*.

`column.format` has the chosen `notation`, `scale` and `decimals`. The scale is a power of ten, such as 6 for millions, or 0 if each cell has its own.

## Notations
List the notations that you permit, with the ones that you like best first.

| Notation | 1,234,500 and 20,000 might be | Where the scale goes |
|-|-|-|
| `:plain` | `1234.5` and `20.0` | In the note, as "in thousands" |
| `:grouped` | `1,234.5` and `20.0` | In the note |
| `:prefix` | `1.23M` and `0.02M` | The same SI prefix in every cell |
| `:exponent` | `1.23e6` and `0.02e6` | The same exponent in every cell |
| `:scientific` | `1.23e6` and `2.00e4` | Each cell has its own exponent. Permit it for values that no one scale can hold. It has no marks, so it will only do if every value fits. |
| `:metric` | `1.23M` and `20.00k` | Each cell has its own SI prefix, from q to Q |
| `:compact` | `1.23M` and `20.00K` | Each cell has its own K, M, B or T |

Always show `column.note` if there is one. If you have no room for it, leave out `:plain` and `:grouped`.

### A suffix for each cell
If a column runs from fractions to billions, permit `:metric` for measurements, such as bytes or seconds, and `:compact` for money or people. In a width of 7:

```text
      Value    [:prefix]    [:metric]   [:compact]
       0.25          0.3      250.00m        0.25
        312        312.0      312.00       312.00
       4096       4096.0        4.10k        4.10K
      18200      18200.0       18.20k       18.20K
51000000000          >>>       51.00G       51.00B
```

They compete with any other notations that you list. So `[:compact, :grouped]` still gives a shared scale where that tells more values apart.

Each has a *ladder* of steps, 1,000 apart. The step for ones is *bare*, with no suffix, and it's the lowest in `:compact`.
- A value goes on the highest step that its size reaches, or else on the lowest. Zero is on the bare step. If rounding makes 1000, it's written as 1 on the next step, so `1.0M` and never `1000.0K`.
- The top step takes more digits instead, as in `2000.0T`. A value whose size rounds to 1000 or more there is *off the ladder*. No other value is ever set apart, so if one doesn't fit, that format won't do.
- If any value is on a step with a suffix, even one that's shown as a mark, the numbers and bounds on the bare step end in a space. Don't trim it, since it lines up the points.
- The bound for a value that's too small is on the lowest step, as in `<0.01` or `>-0.1q`.

## When a column is refused
If no permitted format will do, the column may still be *tiny*. It then gets the first of `:compact` and `:metric` in your list in which, with no decimals, every nonzero value is too small and every zero fits. So in a width of 7 under `:compact`, 0.000004 and 0.000002 show as `<1`.

Otherwise `fit` fails with `:too_narrow`. Four characters are always enough for `:plain` or `:grouped`. An empty list of notations fails with `:no_notations`.

## Keeping the cents
A column has no more decimals than its values need, so prices of 19.90, 5.50 and 120 show as `19.9`, `5.5` and `120.0`. To ask for at least two, give a count of decimals as `min_decimals`. It's a whole number from 0 up, and 0 if you leave it out.

```stet
import decimal { Unbounded }
import local/narrow

fn main() {
  prices = ["19.90", "5.50", "120"].map(price => Unbounded.read(price) else panic("it's a number"))
  column = narrow.fit(prices, width: 7, notations: [:grouped], min_decimals: 2)
  for cell in column.cells { Console.print(cell.text) }
}
```
```text
  19.90
   5.50
 120.00
```

The format is chosen as usual, and then gets your count if it has fewer decimals. Its notation, scale and note never change, and `column.format.decimals` is the count that's shown.
- Only a column with a scale of 0 gets more, since the decimals of one "in millions" aren't cents. `:compact` and `:metric` get them on every step, as in `19.90` and `4.50K`. `:exponent` and `:scientific` never do.
- A bound goes by the decimals that are shown, so `<1` becomes `<0.01`, or `~0` if that doesn't fit.
- **Leave room for them.** A column gets your whole count, or else is exactly as it is with none. So with a count of 2 in a width of 7 under `:grouped`, 1000, 2000 and 3500 stay `1,000`, `2,000` and `3,500`.
- A count never sets apart a value that shows without it, and one that's set apart anyway doesn't stand in its way. Nor are decimals added that would tell fewer values apart.
- A tiny column gets the count like any other, but never one that's greater than the width less 2.

**Round floats that are prices first.** The count is only a minimum, and the float 0.1 + 0.2 is 0.30000000000000004. In a width of 12 under `:grouped`, that value makes 19.90, 5.50 and 120 show as `19.90000000`, `5.50000000` and `120.00000000`, even with a count of 2. With 0.30 in its place, they show as `19.90`, `5.50` and `120.00`. `Unbounded.read(price.to_fixed(2))` rounds a float to cents.

**One dear item can put your prices in thousands,** since a count never changes the scale. In a width of 7 under `:grouped` there's no room for `1,200.00`, so this column is scaled even with a count of 2. To keep the cents, widen the column, or list `:plain` first, which needs no room for the comma and so holds prices up to 9999.99.

```text
Price   [:grouped]   [:grouped]   [:plain, :grouped]
           width 7      width 8              width 7
      in thousands
19.99      0.01999        19.99                19.99
 5.49      0.00549         5.49                 5.49
  120      0.12000       120.00               120.00
 1200      1.20000     1,200.00              1200.00
```

## How the format is chosen
A format is *sparse* if fewer than a quarter of the nonzero rows show as numbers in it. Every such row counts, repeated or not. Of the permitted formats that will do, the sparse ones are left out, unless they're all sparse. So two corrupt rows don't blank out 200 prices of 9.99.

The formats that remain are compared as follows. Each line says which of them are preferred, and only breaks a tie in the ones above it.

1. The most values that can all be told apart. A difference doesn't count if one more decimal would hide it, so 1.4999999 and 1.5000001 aren't shown as 1 and 2 where 1.500 fits. That holds even if one of the two is set apart, and whether or not the decimal would fit. Two cells of `~0` are alike, whatever their signs. A cell of `~0` and a bound such as `<0.01` are told apart.
2. The fewest outliers, and then the fewest values that are too small.
3. The fewest values rounded to less than three significant digits.
4. The notation that comes first in your list.
5. No need for a note.
6. The fewest digits lost.
7. The scale nearest to the one that gives the largest ordinary value one to three digits before the point, or the largest value shown if that one is too small. Then the fewest decimals, and then the lower scale.

There's one exception. If the winner marks every nonzero ordinary value as too small, it also has to have more pairs of rows whose cells differ than the best remaining format that doesn't, or that one is used. So in a width of 7, the values 5, 5 and 1e9 show as `5`, `5` and `>>>` under `:grouped`.

`min_decimals` plays no part in that. Where it applies, the chosen format then gets the count if with that it sets no other value apart, has room for all that are on its ladder, and tells as many apart. If it was chosen by the exception, it also mustn't now lose to the format that it replaced, by telling fewer values apart and having fewer pairs that differ.

## How long it takes
In a width of 7 with every notation, 100 rows take about 0.2 ms, and a million take about 3 s. Tiny values of both signs can add half as much again, since more formats have to be compared. With `:metric` or `:compact` alone, a million rows take just over 1 s.

Where the values could fill a much greater width, the time grows with about its square or cube. With every notation, a thousand floats spread from 1e-300 to 1e300 take about 5 ms in a width of 7, 0.3 s in 80, and 5 s in 320. With `:metric` or `:compact` alone, a million such floats take 5 s in a width of 80.

**A long, wide column of floats is slow with every notation.** The times above for every notation in a wide column are for just 1,000 rows. A million floats from about 1e-9 to 1e9 take about a minute in a width of 20. With `:scientific` alone they take under 4 s and get the same format, so permit only the notations that you need.

## What's proved, and what's only tested
These are proved for every column that `fit` returns. They're about what a person reads in the cells and the note. promises.stet and proved.stet state them. reader.stet says how that text is read, and uses none of the code that writes it.
- There's a cell for each value, exactly as many characters long as the width. They all come from one format, in a permitted notation, and have no comma, suffix or exponent that belongs to another.
- A number, with its suffix or exponent and the note applied, is its value rounded to the last digit shown. The numbers all have the same count of decimals, and their points line up.
- A value that isn't zero never shows as zero. It's marked as too small exactly when it would round to zero. A bound such as `<0.01` is true of it, at the column's scale or on the ladder's lowest step.
- A larger value never reads as smaller than a lesser one, marks included (proved.stet). Here `~0` counts as level with zero.
- A value is only set apart if it doesn't fit in the chosen format, and is more than ten times the size of over half of the nonzero values. Its mark points the way of its sign, and its exact value is handed back once, in the order of the rows.
- Unless the values are all zero, at least one that isn't shows as a number. The one exception is a tiny column for which the comparison found no format, and that gets the first ladder that it's tiny in. Scientific notation never has marks.
- `:metric` and `:compact` have no note, and only set a value apart if it's off the ladder. Only the top step shows 1000 or more, only the lowest shows a nonzero size under 1, and zero is on the bare step (proved.stet).
- Giving `min_decimals` either raises the format's decimals to exactly your count, or leaves the format and the cells as they are with none. It never gets a column refused, or changes the notation, the scale or the note. A column doesn't change at all if it has enough decimals, a scale other than 0, or exponents (proved.stet).
- Giving `min_decimals` never sets apart a value that shows without it (proved.stet). It may turn a bound into `~0`.

Where the proofs stop:
- They start from what std says of an `Unbounded`: its sign, the digits that it prints, and its `size()`. That those agree with the number that you made is only tested.
- They don't show that any column is accepted. It's proved that `fit` fails with `:no_notations` exactly when that list is empty, and never refuses a tiny column in a width of 1 or more. It isn't proved which others it refuses, or that it doesn't panic.

These are only tested:
- Which format is chosen, and so which values are set apart or marked as too small.
- That a quarter of the nonzero rows show as numbers if they can, and that no two values look alike if a format in the comparison tells them all apart.
- That a column gets `min_decimals` where it has room, and that a tiny one starts with no decimals and never gets more than the width less 2. Also that the added decimals never tell fewer values apart, or make the column sparse.
- Where the commas go, that a bound lines up with the numbers, that other marks are at the right edge, that a ladder keeps no room when no value has a suffix, and that `~0` is only used when the bound doesn't fit.
- That the comparison finds a format whenever one will do, and that `fit` doesn't panic. A width too great for the cells to fit in memory will panic.

The tests read random columns back from their text, and compare them with a model that writes the column out in every format. Those columns have up to 60 rows and a width of up to 24, reach every prefix and every step of both ladders, and go a little past 1e1000 and 1e-1000. Beyond that there are only examples, of which the longest has 50,001 rows.

## Where things are
| To find | Read |
|-|-|
| `fit`, and what it promises | narrow.stet, promises.stet and proved.stet |
| The steps of choosing a format | choose.stet, which calls comparison.stet, tiny.stet and extra_decimals.stet |
| Which formats are compared, and by what | search.stet, acceptable.stet and score.stet |
| How a cell is written | cells.stet |
| The examples of a rule | tests/examples, which has a file for each topic |
| The random columns, and the slow model | tests/samples.tests and tests/model.tests |

Run `stet prove` to check the proofs, and `stet test` to run the tests.

# Notes

## Open questions about the spec
None.

## Rules that must always hold
1. No cell is wider than the width that I asked for, and the decimal points line up.
2. A number that I see is my value, rounded to the last digit shown. No digit was chopped off.
3. A larger value never displays as smaller than a lesser one.
4. A value that isn't zero never looks like zero. It's marked as too small to show.
5. The whole column has one format, in a notation that I permitted, and the note or the cells give its scale.
6. Of the formats that rule 8 leaves, no other would have told more of my values apart, unless it marks all of my ordinary values as too small (README.md says when that wins). If any of those formats tells them all apart, no two of them look alike.
7. Only a value far beyond most of the rest is set apart, and I get it back exactly.
8. If any permitted format that will do shows at least a quarter of my nonzero rows as numbers, the one that I get does too.
9. My column is accepted if any permitted format will do, even one that shows fewer rows than that. It's also accepted if, in a permitted `:compact` or `:metric` with no decimals, every nonzero value is too small and every zero fits.
10. In `:compact` and `:metric`, a value is never set apart unless it's off the ladder, however much larger it is than the rest.
11. In those two, I only see 1000 or more on the top step, and a nonzero size under 1 on the lowest.
12. If I give no `min_decimals`, or 0, I get exactly the format that README.md's comparison chooses, if any will do, and the option costs me no time.
13. Giving `min_decimals` never takes a decimal away, and never changes the notation, the scale or the note.
14. Giving `min_decimals` never sets apart a value that shows without it, whether as a number or as too small.
15. With `min_decimals`, I get either at least that many decimals, or exactly the column that I get with none.
16. Unless my values are all zero, one that isn't shows as a number. The only exception is a column that's accepted by the second half of rule 9 alone.

## Other rules
- A shared scale is a power of 1,000.
- `:prefix` and `:exponent` share one prefix or exponent down the column, so they never mix k and M.
- In `:compact` and `:metric`, whether a value is off the ladder depends on the decimals. 999.96 trillion is off it with one decimal, and on it with two.
- A value is on the step where it's written, so 0.9996 shown as `1` in `:metric` needs no room for a suffix.
- An outlier is more than ten times the median size, and has no digits in its cell. It needs no gap below it: in a width of 4, the values 1.1, 1.2, 1.3, 1.4, 99.9 and 100 show 99.9 and hide 100.
- In rule 6, a difference that one more decimal would hide doesn't count. So in a width of 4, the values 1.46, 1.54, 3 and 5000 hide 5000, though 1, 2, 3 and 5000 would all differ. That also holds between a value that's set apart and one that isn't, even if that one is too small.
- In rule 6, `~0` is told apart from a bound such as `<0.1`, and two cells of `~0` are alike. A bound is written wherever it fits in the chosen format.
- Scientific notation has no marks. It's only used if every value fits in it, so with no other notation, 1, 2, 3 and 1e-100 are refused in a width of 5.
- Notes are in English, from "in trillionths" to "in trillions". Beyond those they read "in units of 1e15".
- The point is always `.` and the group separator `,`. A positive number has no sign, and a fraction keeps its leading 0.
- Prefixes run from q to Q. Micro is µ (U+00B5), the only character that isn't ASCII. Widths count characters, not bytes.
- Zeros at the end of an input don't ask for decimals: 2.50 is the same as 2.5.
- With an even number of nonzero values, the median is the larger of the middle two.
- In scientific notation, shorter exponents are padded on the right.
- No decimal is added just to tighten a bound, so 1e-8 beside 1, 2 and 3 shows as `<1` in a width of 7, unless `min_decimals` asks for more.
- An empty column has no cells and no note. It has room for any `min_decimals`, up to the 2^56 that a format can hold. A greater count leaves it as it is.

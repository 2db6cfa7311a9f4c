# Notes

## Open questions about the spec
- **May a prefix or an exponent differ from cell to cell?** The spec asks for one scale, so `:prefix` and `:exponent` share theirs. But it also speaks of fractions to billions in seven characters, which no one scale can hold. So a caller may also permit `:scientific`, where each cell has its own exponent. A column never mixes k and M.
- **What is an outlier, and how is it set apart?** Here it's a value more than ten times the median size, and only if hiding it tells more values apart. Its cell has no digits, since "4.2G" under "in thousands" would be misread. In a long-tailed column this can hide many of the largest values, though always fewer than half.
- **Does every visible difference count as preserved?** Here one that's an accident of rounding doesn't, or the package would drop decimals to show 1.4999999 and 1.5000001 as 1 and 2. So rule 6 doesn't count a difference that one more decimal would hide.
- **Is `~0` told apart from `<0.01`?** A negative bound is one character longer, so a column can have both. Their text differs, but `~0` has no sign. Here rule 6 holds on either answer: the format has the most cells that differ, and then the most that differ if those two count as one. So a decimal may be given up to show `>-0.1` and `<0.1`.

## Rules that must always hold
1. No cell is wider than the width that I asked for, and the decimal points line up.
2. A number that I see is my value, rounded to the last digit shown. No digit was chopped off.
3. A larger value never displays as smaller than a lesser one.
4. A value that isn't zero never looks like zero. It's marked as too small to show.
5. The whole column has one format, in a notation that I permitted, and the note or the cells give its scale.
6. No other permitted format would have told more of my values apart, unless it marks all of my ordinary values as too small. The best format of that kind is only passed over if it loses on the usual criteria, or makes no more pairs of rows differ.
7. Only a value far beyond the rest is set apart, and I get it back exactly.

## Other rules
- A shared scale is a power of 1,000.
- Notes are in English, from "in trillionths" to "in trillions". Beyond those they read "in units of 1e15".
- The point is always `.` and the group separator `,`. A positive number has no sign, and a fraction keeps its leading 0.
- Prefixes run from q to Q. Micro is µ (U+00B5), the only character that isn't ASCII. Widths count characters, not bytes.
- Zeros at the end of an input don't ask for decimals: 2.50 is the same as 2.5.
- With an even number of nonzero values, the median is the larger of the middle two.
- Scientific notation is only used if every value fits in it. Shorter exponents are padded on the right.
- An empty column has no cells and no note.

# Notes

## Open questions about the spec
- **May a prefix or an exponent differ from cell to cell?** The spec asks for one scale, so `:prefix` and `:exponent` share theirs. But it also speaks of fractions to billions in seven characters, which no one scale can hold. So a caller may also permit `:scientific`, where each cell has its own exponent. A column never mixes k and M.
- **What is an outlier, and how is it set apart?** Here it's a value more than ten times the median size that doesn't fit the chosen format. Its cell has no digits, since "4.2G" under "in thousands" would be misread. In a long-tailed column this can hide many of the largest values, though always fewer than half. It needn't be far from its neighbor: in a width of 4, the values 1.1, 1.2, 1.3, 1.4, 99.9 and 100 show 99.9 and hide 100. The alternative is to ask for a gap below an outlier, which would tell fewer values apart.
- **Does every visible difference count as preserved?** Here one that's an accident of rounding doesn't, or the package would drop decimals to show 1.4999999 and 1.5000001 as 1 and 2. So rule 6 doesn't count a difference that one more decimal would hide. The price is that in a width of 4, the values 1.46, 1.54, 3 and 5000 hide 5000, though 1, 2, 3 and 5000 would all differ.
- **Is `~0` told apart from `<0.01`?** A negative bound is one character longer, so a column can have both. Their text differs, but `~0` has no sign. Here rule 6 holds on either answer: the format has the most cells that differ, and then the most that differ if those two count as one. So a decimal may be given up to show `>-0.1` and `<0.1`, or a value set apart: in a width of 4, the values 1100, 1200, 1300, 45000 and ±1e-9 hide 45000 for that alone. If the answer is yes, it would be shown.
- **Should scientific notation have marks?** Here it's only used if every value fits in it, so with no other notation, 1, 2, 3 and 1e-100 are refused in a width of 5. The alternative is to mark a value whose exponent is too long.

## Rules that must always hold
1. No cell is wider than the width that I asked for, and the decimal points line up.
2. A number that I see is my value, rounded to the last digit shown. No digit was chopped off.
3. A larger value never displays as smaller than a lesser one.
4. A value that isn't zero never looks like zero. It's marked as too small to show.
5. The whole column has one format, in a notation that I permitted, and the note or the cells give its scale.
6. Of the formats that rule 8 leaves, no other would have told more of my values apart, unless it marks all of my ordinary values as too small (README.md says when that wins). If any of those formats tells them all apart, no two of them look alike.
7. Only a value far beyond most of the rest is set apart, and I get it back exactly.
8. If any permitted format that will do shows at least a quarter of my nonzero rows as numbers, the one that I get does too.
9. My column is accepted if any permitted format will do, even one that shows fewer rows than that.

## Other rules
- A shared scale is a power of 1,000.
- Notes are in English, from "in trillionths" to "in trillions". Beyond those they read "in units of 1e15".
- The point is always `.` and the group separator `,`. A positive number has no sign, and a fraction keeps its leading 0.
- Prefixes run from q to Q. Micro is µ (U+00B5), the only character that isn't ASCII. Widths count characters, not bytes.
- Zeros at the end of an input don't ask for decimals: 2.50 is the same as 2.5.
- With an even number of nonzero values, the median is the larger of the middle two.
- In scientific notation, shorter exponents are padded on the right.
- No decimal is added just to tighten a bound, so 1e-8 beside 1, 2 and 3 shows as `<1` in a width of 7.
- An empty column has no cells and no note.

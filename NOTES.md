# Notes

## Open questions about the spec
None.

## Rules that must always hold
README.md explains the terms.

1. No cell is wider than the width that I asked for, and the decimal points line up.
2. A number that I see is my value, rounded to the last digit shown. No digit was chopped off.
3. A larger value never displays as smaller than a lesser one.
4. A value that isn't zero never looks like zero. It's marked as too small to show.
5. The whole column has one format, in a notation that I permitted, and the note or the cells give its scale.
6. Of the formats that rule 8 leaves, no other would have told more of my values apart, unless it marks all of my ordinary values as too small (README.md says when that wins). If any of those formats tells them all apart, no two of them look alike.
7. Only a value far beyond most of the rest is set apart, and I get it back exactly. In `:compact` and `:metric` it also has to be off the ladder, however much larger it is than the rest.
8. If any permitted format will do, I get one that will, so a nonzero value shows as a number if I have any. It shows at least a quarter of my nonzero rows as numbers if any such format does. If none will do, my column is still accepted if it's tiny.
9. In `:compact` and `:metric`, I only see 1000 or more on the top step, and a nonzero size under 1 on the lowest.
10. With `min_decimals`, I get either at least that many decimals, or exactly the column that I get without it. It never takes a decimal away, changes the notation, the scale or the note, or sets apart a value that shows without it, whether as a number or as too small.

## Other rules
- A shared scale is a power of 1,000.
- A value is on the step where it's written, so 0.9996 shown as `1` in `:metric` needs no room for a suffix.
- With an even number of nonzero values, the median is the larger of the middle two.
- An outlier needs no gap below it. In a width of 4, the values 1.1, 1.2, 1.3, 1.4, 99.9 and 100 show 99.9 and hide 100.
- No decimal is added just to tighten a bound, so 1e-8 beside 1, 2 and 3 shows as `<1` in a width of 7, unless `min_decimals` asks for more.
- In scientific notation, shorter exponents are padded on the right.
- Notes are in English, from "in trillionths" to "in trillions". Beyond those they read "in units of 1e15".
- The point is always `.` and the group separator `,`. A positive number has no sign, and a fraction keeps its leading 0.
- Micro is µ (U+00B5), the only character that isn't ASCII. Widths count characters, not bytes.
- An empty column has no cells and no note. It has room for any `min_decimals`, up to the 2^56 that a format can hold. A greater one leaves it as it is.

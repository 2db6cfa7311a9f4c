# Notes

## Rules that must always hold
1. No cell is wider than the width that I asked for, and the decimal points line up.
2. A number that I see is my value, rounded to the last digit shown. No digit was chopped off.
3. A larger value never displays as smaller than a lesser one.
4. A value that isn't zero never looks like zero. It's marked as too small to show.
5. The whole column has one format, in a notation that I permitted, and the note gives its scale.
6. No other permitted format would have told more of my values apart.
7. Only a value far beyond the rest is set apart, and I get it back exactly.

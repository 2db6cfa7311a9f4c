# Reviews

## 2027-01-08, at 06e695c
**No bug found.**

### What was tried
All of it went through a program that imports the package.
- 44,000 drawn columns, against a new model written in Python from README.md. The format, every cell and every refusal agreed. They had all seven notations, widths up to 30, counts of decimals up to 30, ties, repeats, both signs, long runs of nines, and values at the ends of both ladders.
- The demo, and the examples of choosing a format in README.md and NOTES.md.
- Empty and all-zero columns, -0, widths of 1 and less, a repeated notation, the largest count, and values made from extreme Ints, extreme floats and Decimals.
- Values of a million digits, exponents of up to 2^56, a width of a million, and columns of a million rows.

### For the owner to decide
These all follow README.md and NOTES.md, but could hurt a user.

1. **One price of 1,000 or more can put a column of prices in thousands.** In a width of 7 with `:grouped` and `min_decimals: 2`, as in README.md's example, 19.99, 5.49, 120 and 1200 show as `0.01999`, `0.00549`, `0.12000` and `1.20000`, "in thousands". `[:grouped, :plain]` gives the same, though `1200.00` fits and `[:plain]` shows it. Should a count of decimals favor a scale of 0?
2. **A count can hide a price that showed without it.** There, 19.90, 5.50 and 1200 show as `19.90`, `5.50` and `>>>`, where no count gives `1,200.0`. It can hide different values too: with `:plain`, 1.1, 1.2, 1.2, 1.2, 5000000 and 6000000 lose the last two. This is the second open question in NOTES.md.
3. **Two corrupt rows still blank out a short column.** In a width of 7 with `:grouped`, six prices of 9.99 with 1e9 and 2e9 show as six of `<1`, then `1` and `2`, "in billions". With seven prices, the prices show.
4. **Rounding noise can hide the real values, if it's in most of the nonzero rows.** There, 1e-16, 2e-16, 3e-16, 12.5 and 100 show as `100`, `200`, `300`, `>>>` and `>>>`, "in units of 1e-18". Permitting `:compact` doesn't change that.
5. **A long column of floats takes about a minute once the width is generous.** README.md warns of the growth, but its figures for it are for 1,000 rows. In both cases below, `[:scientific]` alone gives the same format. This machine took about twice README.md's times on its own examples.

   | Values | Width | Every notation | `[:scientific]` |
   |-|-|-|-|
   | A million, of both signs, from about 1e-9 to 1e9 | 20 | 56 s | 2.6 s |
   | 100,000, from 1e-300 to 1 | 80 | 66 s | 0.2 s |

## 2027-01-08, at b7b3294
**One bug found.** It's rare, and the value that it hides still comes back in `column.outliers`.

### Bug: a value is set apart for a difference that one more decimal would hide
**Input.** 12, 25, 40, 9999.949 and 9999.951, in a width of 7 with `[:grouped]` and no `min_decimals`.

**The right answer** is `12`, `25`, `40`, `10,000` and `10,000`, with no outlier. Line 1 of README.md's comparison says "A difference doesn't count if one more decimal would hide it", and NOTES.md says so too. With two decimals, the last two values are both 9,999.95, so a format with one decimal tells four values apart, as a format with none does. Line 2 then picks the one with the fewest outliers.

**The program gave** `12.0`, `25.0`, `40.0`, `9,999.9` and `>>>`. So a value that's 0.002 above one that's shown is marked as far beyond the column. With 9999.951 and 9999.952, it gives the right answer above.

It was only seen where one of two close values just fits and the other just doesn't. It can change the scale or the notation too:

| Values | Width | Notations | Right | Given |
|-|-|-|-|-|
| 1000, 2000, 3000, 99949, 99951 | 4 | `[:plain]` | `1`, `2`, `3`, `100`, `100`, in thousands | `1.0`, `2.0`, `3.0`, `99.9`, `>>>`, in thousands |
| 1, 15, 27, 999994.998, 999995.1 | 6 | `[:scientific, :grouped]` | `1.00e0`, `1.50e1`, `2.70e1`, `1.00e6`, `1.00e6` | `<0.01`, `0.02`, `0.03`, `999.99`, `>>>`, in thousands |

The model in tests/model.tests departs from README.md on such a pair as well. For 1, 2, 3, 999.949 and 999.951 in a width of 6 with `[:grouped]`, the program rightly ends in `999.95` twice, but `check_choice` fails, since the model wants `999.9` and `>>>`.

### What was tried
All of it went through a separate project that added the package with `stet add`.
- 30,000 columns with close values on both sides of a carry or a tie, against a new model that follows README.md word for word in exact fractions. 34 differed, and all of those agree once the model counts `>>>` and `<<<` as told apart from any number, so they're the bug above.
- 20,000 lifelike columns, such as prices, timestamps, sizes and sentinels, each compared with itself reversed, repeated, wider, with more notations and with a zero added. Those in `:plain` or `:grouped` with no count were also multiplied by 1,000. Order and repeating never changed the format, and more width or notations never got a column refused.
- That project built as JavaScript, which gave the native answers on 10,168 columns, with exponents beyond 2^53 among them. Its `stet release` passes.
- Shapes that might be slow: a million ties, 200,000 values spread over a million magnitudes, prices beside the least or greatest float, a median of a million digits, and a count of a billion decimals. None took over 5 s.

### For the owner to decide
These follow README.md and NOTES.md, but could hurt a user.

1. **`[:compact]` refuses a column whose nonzero values are all tiny.** In a width of 7, 0.000004 and 0.000002 fail with `:too_narrow`, though they show as `<1` once a 1 joins them. SPEC.md says that such a value "is marked as too small to show". Should a column of nothing but marks be better than a failure?
2. **One noisy float gives prices more than their cents.** With `[:grouped]` and `min_decimals: 2`, the prices 19.90, 5.50, 120 and 0.30000000000000004 (the float 0.1 + 0.2) show as `19.900` to `0.300` in a width of 7, and as `19.90000000` to `0.30000000` in 12. README.md offers `of_float`, and doesn't say to round prices first.
3. **If `:scientific` is permitted, one corrupt row puts every price in it.** In a width of 7 with `[:grouped, :scientific]` and `min_decimals: 2`, the values 19.90, 5.50, 120 and 4294967295 show as `1.990e1`, `5.500e0`, `1.200e2` and `4.295e9`, since the fewest outliers counts before the order of the notations.

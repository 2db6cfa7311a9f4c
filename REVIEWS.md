# Reviews

## 2027-01-08, at 06e695c
**No bug found.**

### What was tried
All of it went through a program that imports the package.
- 44,000 drawn columns, against a new model written in Python from README.md. The format, every cell and every refusal agreed. They had all seven notations, widths up to 30, counts of decimals up to 30, ties, repeats, both signs, long runs of nines, and values at the ends of both ladders.
- The demo, and the examples of choosing a format in README.md and NOTES.md.
- Empty and all-zero columns, -0, widths of 1 and less, a repeated notation, the largest count, and values made from extreme Ints, extreme floats and Decimals.
- Values of a million digits, exponents of up to 2^56, a width of a million, and columns of a million rows.

### For the owner to decide
These all follow README.md and NOTES.md, but could hurt a user.

1. **One price of 1,000 or more can put a column of prices in thousands.** In a width of 7 with `:grouped` and `min_decimals: 2`, as in README.md's example, 19.99, 5.49, 120 and 1200 show as `0.01999`, `0.00549`, `0.12000` and `1.20000`, "in thousands". `[:grouped, :plain]` gives the same, though `1200.00` fits and `[:plain]` shows it. Should a count of decimals favor a scale of 0?
2. **A count can hide a price that showed without it.** There, 19.90, 5.50 and 1200 show as `19.90`, `5.50` and `>>>`, where no count gives `1,200.0`. It can hide different values too: with `:plain`, 1.1, 1.2, 1.2, 1.2, 5000000 and 6000000 lose the last two. This is the second open question in NOTES.md.
3. **Two corrupt rows still blank out a short column.** In a width of 7 with `:grouped`, six prices of 9.99 with 1e9 and 2e9 show as six of `<1`, then `1` and `2`, "in billions". With seven prices, the prices show.
4. **Rounding noise can hide the real values, if it's in most of the nonzero rows.** There, 1e-16, 2e-16, 3e-16, 12.5 and 100 show as `100`, `200`, `300`, `>>>` and `>>>`, "in units of 1e-18". Permitting `:compact` doesn't change that.
5. **A long column of floats takes about a minute once the width is generous.** README.md warns of the growth, but its figures for it are for 1,000 rows. In both cases below, `[:scientific]` alone gives the same format. This machine took about twice README.md's times on its own examples.

   | Values | Width | Every notation | `[:scientific]` |
   |-|-|-|-|
   | A million, of both signs, from about 1e-9 to 1e9 | 20 | 56 s | 2.6 s |
   | 100,000, from 1e-300 to 1 | 80 | 66 s | 0.2 s |

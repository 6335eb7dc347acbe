# Reviews

## 2027-01-09, at 125c1ff: no bug found

### What I tried
- 8,000 generated sets of up to 8 points, against eigenvalues at 900 digits: tied weights, clustered roots, roots on powers of two, scales far apart, and rounded moments. Every point, weight, bracket and exact error agreed, and each range held the corners that I drew.
- 4,000 rows with commas, comments, bad words and mixed line ends, against the same rows with spaces. They differed only as in item 4 below.
- Byte order marks, UTF-16, control characters, a link, a folder, closed and full streams, the program piped into itself, and the options' limits.
- Exponents of ±100000, a million digits, and tied weights among 511 points.

### For the owner to decide
These follow the rules as written, or need sizes that a modeler is unlikely to ask for. Worst first.

1. **Two rows become one distribution.** The ticket says that a distribution is saved as one row, so a file may well have several. `1,1,2,6` and then `30,300,6000,180000` are two exponential distributions. With `--positive -d 4` they give four points, 0.3375, 2.231, 8.368 and 36.09, with exit code 0 and no warning. Those belong to neither row. NOTES.md asks only about wrapped rows. Should a second row with commas be refused?
2. **Decimal commas give a wrong size.** Take the lines `1,25E+09`, `2,51E+04`, `5,09E-01` and `1,04E-05`, whose mean is 2.008e-5. With `--rounded 3 -d 4` they give one point, 2.500e10, with exit code 0 and the ordinary note about using fewer points. README.md warns of this, but such a file used to be refused.
3. **A missing moment isn't noticed unless a comma follows it.** The later moments then move down a place. `1,1,` and then `6,24,120` gives the points -0.5749 and 4.175, with exit code 0 and no warning. So do `1,1,#` and then `6,24,120`, a column with a blank line for m2, and a row with two tabs there. README.md's opening says that empty cells and cells that are just `#` are refused, and doesn't give these exceptions. `--positive` happens to refuse this example.
4. **A `#` beside a comma is read by where it stands.** `1,1,2,6, # , note` is refused, though `1 1 2 6 # , note` isn't. At the start of a line, `#,24,120` is refused, but `# ,24,120` is a comment, which drops those moments. The ticket says that spaces beside a comma don't matter, and also that a comment may hold anything.
5. **A file that's cut short inside its last exponent gives a wrong rule.** `1.000000e9,2.009105e4,4.073336e-1,8.333801`, which has lost its `e-6` and its line end, gives a point at 2263 with `--rounded 7 -d 4`, and no warning.
6. **Two options take minutes near their limits, and README.md's times don't say so.**
   - `1 1 2 6` with `-d 1000000` takes 4 s, and about 200 s with `--exact-errors`. README.md's 5 points at 100,000 digits go from under 1 s to 25 s.
   - The moments 0! to 199! take 0.06 s with `--positive`, 2.4 s with `--rounded 100`, and 86 s with `--rounded 1000`, for 100 points each time. README.md says that `--rounded` takes about three times as long.

### What's called proved
- With `--rounded` and no `--points`, no claim covers the errors. In a scratch copy, `most_points` still proved when it returned no errors at all. The program's errors were right in every run. README.md now says that this is only tested.
- The claims on empty cells count only a cell that a comma ends (item 3). README.md's list now says so.

## 2027-01-09, at 90ef74b: no bug found

### What I tried
- 1,000 gamma, lognormal and histogram sets of up to 14 points, rounded to between 3 and 40 digits, with some moments left as fractions.
  - Each of the 474 refusals of moments taken as exact had the order and amount that exact elimination gives.
  - Each range held the point of the moments before rounding, and those of two corners, by eigenvalues at 200 digits.
  - Without `--points`, with and without `--within`, the rule and the reason matched those from asking for each count in turn. The other numbers matched those of `--positive`.
- Weights that tie or nearly tie at irrational points, for hangs and panics: the semicircle up to 511 points, geometric weights, and mirrored histograms. None took over a second.
- Other spellings of the options, odd file names, a terminal, a slow named pipe, non-blocking streams, Latin-1 comments, Fortran's exponents, and a file of three million moments.
- The gaps that README.md and NOTES.md name, and that the last review doesn't list.

### For the owner to decide
These follow the rules as written, or need sizes that a modeler is unlikely to ask for. Worst first.

1. **A range can miss the true point if moments are saved to a fixed number of decimal places.** `1.000000 0.104603 0.011972 0.001499` is a lognormal with median 0.1 and sigma 0.3, as `%f` prints it. `--rounded 7 --within 0.01 -d 6` passes, and puts the first point from 0.0842449 to 0.0842483, with no warning. It's really 0.0843086. m3 has just four significant digits, and the range from `--rounded 4` does hold the point. Should a decimal that's written with fewer than N digits get a warning?
2. **Without `--rounded`, rounding noise can become a size.** `1.000000e0 2.010025e-5 4.080805e-10 8.368223e-15 1.733259e-19 3.626075e-24 7.662191e-29 1.635355e-33` is a lognormal with median 2e-5 and sigma 0.1, to seven digits. With `--positive -d 4` its fourth point is 0.0001102, with exit code 0 and no warning. Before rounding, that point is 2.618e-5. `--rounded 7` rightly stops at three points. Should long decimals get a hint about that option?
3. **`--within` can pass while the weights are far less certain.** README.md's `spray` passes `--rounded 7 --within 1.5 -d 4` with three points. The third weight prints as 1.017e8, but is 7.938e7 for one possible set and 1.248e8 for another, which is over 20% each way. README.md says that weights get no range, but not that they can move so much more than the points.
4. **A cell with a space in it is two moments.** A spreadsheet can save a number that way, with a space between thousands or as a mixed fraction.
   - `1,20,800,48 000` with `-d 4` gives the points -64.61 and 24.73, with exit code 0 and no warning. With `48000` they're 11.72 and 68.28. `--positive` happens to refuse this example.
   - `1,2 1/2,12 1/2,93 3/4` with `--rounded 7 -d 4` gives one point, 2.000, with exit code 0 and the ordinary note about using fewer points. The mean that was meant is 2.5.
5. **A row with one cell too many or too few at its start gives a rule for something else.** Both of these have exit code 0, with `--rounded 7 -d 4`.
   - `spray` without its m0 gives 1.750e-5, 2.065e-5 and 2.437e-5, with no warning. Those are within 1% of the right points, but the weights add up to 2.0e4, and not 1e9.
   - `spray` after a step number, as in `1000,1.000000e9,...`, gives one point, 1.000e6, with the ordinary note about using fewer points.
6. **Getting back every bin of a long histogram is slow.** Take sizes of 1e-6 × 1.05^i, to 12 decimal places, with counts of 100 + i, and two exact moments for each bin. 100 bins take 10 s, and 150 take 70 s. Asking the 100 bins for 10 points takes 0.02 s. README.md says that irregular moments cost more, but its example is 2 s.

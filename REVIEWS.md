# Reviews

## 2027-01-09, at 125c1ff: no bug found

### What I tried
- 8,000 generated sets of up to 8 points, against eigenvalues at 900 digits: tied weights, clustered roots, roots on powers of two, scales far apart, and rounded moments. Every point, weight, bracket and exact error agreed, and each range held the corners that I drew.
- 4,000 rows with commas, comments, bad words and mixed line ends, against the same rows with spaces. They differed only as in item 4 below.
- Byte order marks, UTF-16, control characters, a link, a folder, closed and full streams, the program piped into itself, and the options' limits.
- Exponents of ±100000, a million digits, and tied weights among 511 points.

### For the owner to decide
These follow the rules as written, or need sizes that a modeler is unlikely to ask for. Worst first.

1. **Two rows become one distribution.** The ticket says that a distribution is saved as one row, so a file may well have several. `1,1,2,6` and then `30,300,6000,180000` are two exponential distributions. With `--positive -d 4` they give four points, 0.3375, 2.231, 8.368 and 36.09, with exit code 0 and no warning. Those belong to neither row. NOTES.md asks only about wrapped rows. Should a second row with commas be refused?
2. **Decimal commas give a wrong size.** Take the lines `1,25E+09`, `2,51E+04`, `5,09E-01` and `1,04E-05`, whose mean is 2.008e-5. With `--rounded 3 -d 4` they give one point, 2.500e10, with exit code 0 and the ordinary note about using fewer points. README.md warns of this, but such a file used to be refused.
3. **A missing moment isn't noticed unless a comma follows it.** The later moments then move down a place. `1,1,` and then `6,24,120` gives the points -0.5749 and 4.175, with exit code 0 and no warning. So do `1,1,#` and then `6,24,120`, a column with a blank line for m2, and a row with two tabs there. README.md's opening says that empty cells and cells that are just `#` are refused, and doesn't give these exceptions. `--positive` happens to refuse this example.
4. **A `#` beside a comma is read by where it stands.** `1,1,2,6, # , note` is refused, though `1 1 2 6 # , note` isn't. At the start of a line, `#,24,120` is refused, but `# ,24,120` is a comment, which drops those moments. The ticket says that spaces beside a comma don't matter, and also that a comment may hold anything.
5. **A file that's cut short inside its last exponent gives a wrong rule.** `1.000000e9,2.009105e4,4.073336e-1,8.333801`, which has lost its `e-6` and its line end, gives a point at 2263 with `--rounded 7 -d 4`, and no warning.
6. **Two options take minutes near their limits, and README.md's times don't say so.**
   - `1 1 2 6` with `-d 1000000` takes 4 s, and about 200 s with `--exact-errors`. README.md's 5 points at 100,000 digits go from under 1 s to 25 s.
   - The moments 0! to 199! take 0.06 s with `--positive`, 2.4 s with `--rounded 100`, and 86 s with `--rounded 1000`, for 100 points each time. README.md says that `--rounded` takes about three times as long.

### What's called proved
- With `--rounded` and no `--points`, no claim covers the errors. In a scratch copy, `most_points` still proved when it returned no errors at all. The program's errors were right in every run. README.md now says that this is only tested.
- The claims on empty cells count only a cell that a comma ends (item 3). README.md's list now says so.

# Notes

## Rules that must always hold
1. The rule is the Gaussian one for my moments: before rounding, n points reproduce m0 to m(2n-1) exactly, however severe the cancellation.
2. Each point lies in its own bracket, and the brackets are in order and never touch.
3. No weight is zero or negative.
4. Every digit of a point or a weight is right: it's the exact value, rounded to nearest.
5. If my moments can't support the points that I asked for, I get no rule, and I'm told the first condition that fails. If they can, I'm never refused or given fewer points, unless they miss my `--within`. With `--rounded`, "my moments" here are every possible set.
6. The reported errors are what I get if I use the printed digits in exact arithmetic.
7. No moment is ever dropped, cut short or moved. Each word outside a comment is read as exactly the number that it spells, whether commas or spaces separate the words, or else I get no rule and the fault is named. An empty cell before a moment is such a fault, whether commas, tabs or a blank line make it. So is a cell that's just `#`, and so is input with commas that isn't one row with one moment in each cell.
8. An exponent or a count of digits that's over its limit is refused at once.
9. With `--rounded`, whatever my moments were before rounding, each of their Gaussian points is from its `least` to its `most`, and no range is wider than its digits need.
10. Apart from `least` and `most`, a rule of K points with `--rounded` has just the numbers that `--positive --points K` gives.
11. I never get a range that rests on digits I didn't write without being told which moments lack them. That includes a range that a refusal by `--within` quotes, also as the reason for fewer points.

## Other rules
- If two points would print alike, all the points get more digits.
- Trailing zeros are printed, as they're significant. Zero is `0`. A number gets an exponent if it's below 0.0001, or would need zeros that aren't significant.
- A bracket is one unit of the last digit wide, or has equal ends if the point is exact. If two brackets would touch, they all get more digits, and each still reaches to its printed point.
- Extra digits, for points or brackets, are the first of 1, 2, 4, 8, ... that's enough. Weights never get any. Extra digits in the points are announced on standard error, and the exit code is still 0.
- The relative error is the error over the moment's absolute value, and is `-` for a moment of 0.
- A line ends at LF, CR LF, CR alone, or any of Unicode's other line ends: vertical tab, form feed, U+0085, U+2028 and U+2029.
- A byte order mark at the start of the input is ignored.
- White space within a line is a space or a tab. A no-break space is part of a word, even beside a `#`.
- An empty cell is refused even if its moment isn't used. The first one is named.
- Two tabs are an empty cell even with spaces between them. Any two line ends in a row make a blank line, so a column whose lines end in CR CR LF is refused.
- A comment may come straight after a comma, as in `1,1,# note`. A `#` is a bad word if a comma comes straight after it, or if it's alone between two commas, with or without white space.
- A comma after the last moment still makes the input a row, so `1 1 2 6,` is refused, and so is a column with a line of commas after it. A moment that's out of place is named with its own line.
- A word is only blamed for its exponent if it's otherwise a decimal. So `1.2.3e999999` isn't a decimal or a fraction, and `1e999999#` gets the hint about comments.
- A message repeats at most 40 bytes of a bad word. It ends with the hint about comments just when the word has a `#`, even in the part that's left out.
- Moments beyond the first 2n only have to be numbers, with exponents within the limit. They aren't otherwise checked or reported on, so `1 1 2 6 -5` gives two points, with no warning.
- A bad word, an empty cell, a moment that's out of place or a bad option is refused before the moments are judged, so rule 5 is about input that has none of those.
- Conditions are tried in the order of the moments, so a bad moment is named before a later one that's missing. One that rounding leaves in doubt is named before a later one that fails as written.
- With `--rounded`, a whole number such as `12` is a decimal, and so is rounded. A decimal 0 has no significant digit, and is taken as exact. No sizes above 0 have such a moment, so it's refused either way.
- The note on short decimals is written before the tables, so it's there even if the output is cut off. Only a message that the output is incomplete can follow it.
- `--within` takes `.5` and `5.`, and a percentage of 100 or more. It takes no sign, exponent, fraction or `%`.
- `--within` judges the printed digits, so too few `--digits` can cost points, even if every moment is a fraction.

# quadrature

Turns a distribution's exact moments into a few Gaussian sample points and weights. All the digits that it prints are right, however badly the moments cancel, and it reports the error that's left by printing only those digits.

`stet build -o quadrature` builds it. Give it the moments m0, m1, m2, ... in a file or on standard input. n points take 2n moments, and reproduce them all.

```
$ echo '1 1 2 6 24 120' | ./quadrature --digits 6
point     weight     bracket-low  bracket-high
0.415775  0.711093   0.415774     0.415775
2.29428   0.278518   2.29428      2.29429
6.28995   0.0103893  6.28994      6.28995

moment  error     relative-error
m0      3.00e-7   3.00e-7
m1      1.15e-6   1.15e-6
m2      3.57e-6   1.79e-6
m3      1.87e-5   3.12e-6
m4      0.000122  5.07e-6
m5      0.000832  6.93e-6
```

The first table has each point and its weight, rounded to nearest, and a bracket that holds both the printed point and the exact one. The second has each moment as the printed rule gives it, less the moment that you gave.

If the moments can't support the points, it names the first condition that fails:

```
$ echo '1 2.5e-5 6e-10 2e-14' | ./quadrature
quadrature: the moments support only 1 of 2 points: the variance must be positive, but m2 is about 2.50e-11 too small
```

Moments are decimals (`12`, `0.25`, `1.5e-6`) or fractions of whole numbers (`-3/4`), of any length, and are taken as exact, unless you give `--rounded`. White space separates them, over any number of lines, or else they're one row with commas. An exponent has to be from -100000 to 100000, even in a moment that's 0 or isn't used, though a printed number's may be larger. The first bad word is named, with no wait for the moments before it.

A `#` that's a word by itself begins a comment, which may hold anything and ends with its line. Outside a comment, any other word with a `#` in it is refused, such as `#N/A`, `1.#INF` or `#note`:

```
$ printf '1\n1\n2\n#N/A\n24\n120\n' | ./quadrature
quadrature: line 4: m3 isn't a decimal or a fraction: #N/A (only a # on its own begins a comment)
```

`1,1,2,6`, `1, 1, 2, 6` and `1 , 1 , 2 , 6` are each m0 to m3. **A comma is never part of a number,** so `2,5` and `1,000` are two moments each. Semicolons, quotes and headings are refused. So is a cell that's just `#`, as in `1,1,#,6`, which would hide the moments after it.

**Input with a comma is one row.** If there's any comma outside the comments, all the moments must be on one line, with a comma between each two. The first moment that has no comma before it, or isn't on m0's line, is named, even if it isn't used. A bad word, a bad exponent or an empty cell is named ahead of it, wherever that is.

```
$ printf '1,1,2,6\n30,300,6000,180000\n' | ./quadrature
quadrature: line 2: m4 is out of place: input with commas must be one row, with a comma between each two moments
```

**An empty cell is refused,** since it would move the later moments, unless only empty cells and comments come after it:

```
$ echo '1,1,,6,24,120' | ./quadrature
quadrature: line 1: m2 is an empty cell
```

Each of these is an empty cell:
- A comma with only white space back to the comma before it, or to the start of its line.
- A line with nothing but spaces and tabs, after the first moment. A line with a comment isn't blank.
- Two or more tabs between neighboring words on one line, with no comma between those words. Tabs that indent a line, end it, or come before its comment are harmless.

**What can't be noticed.** These can still give a rule for other moments than you meant, with no warning:
- In input without commas, a second distribution, or a number with a space in it, such as `48 000`. Each is read as more moments.
- A cell too many or too few at the start, such as a step number or a missing m0, even if a blank line or a tab is left in m0's place.
- A file that's cut short, even inside its last number.
- A moment that's missing with no empty cell in its place. In input without commas, that includes one that leaves only a comment, or tabs at the start or the end of a line.
- Commas inside numbers, if the input still makes one row, as `1,20,800,48,000` does.

| Option | Meaning |
|-|-|
| `-n`, `--points N` | How many points. The default is one for each two moments, or with `--rounded`, the most that wouldn't be refused. |
| `-d`, `--digits N` | Significant digits in each point and weight, from 1 to 1000000. The default is 15. |
| `--positive` | Refuse moments that would put a point at 0 or below. Use it for sizes. |
| `--exact-errors` | Print the errors as exact fractions, and not to three digits. |
| `--rounded N` | The decimal moments are rounded to N significant digits, from 1 to 1000. Give each point a range. It implies `--positive`. |
| `--within P` | With `--rounded`, refuse points unless each range is within P% of its point. P is above 0, such as `5` or `0.25`. |

It exits with 0 for a rule, 1 if the moments can't support one or it misses `--within`, 2 for bad input or a bad option, and 3 if the output couldn't be written. A reader that goes away, as `head` does, ends it quietly with 141.

## Rounded moments
With `--rounded N`, each decimal moment may be off by up to half a unit in its Nth significant digit, however many digits it's written with. With N = 3, `1` stands for 0.995 to 1.005. A fraction, such as `1/1`, is exact. Any choice of values within these is a *possible set*.

```
$ cat spray
1.000000e9 2.009105e4 4.073336e-1 8.333801e-6 1.720605e-10 3.584795e-15 7.536897e-20 1.599065e-24
$ ./quadrature spray --rounded 7 --digits 4
quadrature: using 3 points, since the moments support only 3 of 4 points: the Hankel determinant of m0 to m6 must be positive, but rounding leaves that in doubt
point     weight   bracket-low  bracket-high  least     most
1.738e-5  2.530e8  1.738e-5     1.739e-5      1.718e-5  1.755e-5
2.051e-5  6.454e8  2.050e-5     2.051e-5      2.029e-5  2.073e-5
2.420e-5  1.017e8  2.419e-5     2.420e-5      2.395e-5  2.449e-5
...
```

The rule and its errors are still for the moments as written. `least` and `most` are the lowest and highest that the point is for any possible set, rounded down and up to as many digits as the points have. Neighbors' ranges may overlap. **Weights get no range,** though rounding moves them too.

**Short decimals are named.** A range takes any digits that a decimal lacks to be zeros, and may miss the true point if they weren't. So the last line on standard error lists each decimal that the rule uses and that's written with fewer than N digits, if there are any. The rule and the exit code aren't affected.

```
$ echo '1.000000 0.104603 0.011972 0.001499' | ./quadrature --rounded 7 > rule
quadrature: written with fewer than 7 digits: m1 m2 m3 (the ranges take the missing digits to be zeros)
```

Digits are counted from the first that isn't 0 to the last before any exponent: `0.0150` and `1.50e9` have three, and `1` has one. Fractions are never listed.

Points are refused unless every possible set supports them. With `--within P`, they're also refused if a printed `least` or `most` is more than P% from its printed point:

```
$ ./quadrature spray --rounded 7 --digits 4 --within 1 --points 3
quadrature: point 1 of 3 isn't within 1%: it may be from 1.718e-5 to 1.755e-5
```

If the refused points use short decimals, that message ends by naming them.

Without `--points`, you get the most points that wouldn't be refused. If that's fewer than one for each two moments, standard error says why there isn't one more, and the exit code is still 0. If every count would be refused, you get the refusal for 1 point.

## How it works
1. `orthogonal` derives each orthogonal polynomial from the two before it, in whole numbers with common factors taken out. Each step needs one more Hankel determinant to be positive.
2. `isolation` separates the last polynomial's roots by Sturm counts, and `root` narrows each by sign tests in multiword fixed point (`interval`), adding bits until the sign is certain.
3. `weight` puts positive bounds on each exact weight, and narrows them until they round alike. An exact tie is settled by algebra.
4. `rule` checks the printed rule in exact arithmetic, and `errors` works out what it leaves.
5. With `--rounded`, `ranged` does step 1 for the two possible sets whose moments are alternately high and low (`possible`), and `range` rounds their points outward. Chebyshev and Markov showed that those are the extremes.

On four cores, 5 points take 4 ms, or half a second at 100,000 digits. The uniform distribution takes 30 ms for 100 points and 20 s for 1,000. Long, irregular moments cost more: 80 points from 170-digit moments take 2 s.

`--rounded` takes about three times as long, or more if it has to settle for fewer points. Without `--points`, each count that `--within` refuses costs a rule of its own. So a P that `--digits` is too coarse to meet is the slowest case: half a minute for 300 points of the uniform distribution.

## What's proved and what's tested
The proofs cover every run that finishes. None says that a run does finish, or that it never stops at one of its own checks. They start from the input's lines and the options' values, and end at the numbers to print. The code that hands those over and prints them is only tested.

**Proved,** with the main claims in `solution`, `rule`, `input`, `row`, `literal`, `report`, `possible` and `ranged`:
- **Reading.** Each word outside a comment is read, in order, as exactly the number that it spells. Input is refused if a word isn't a decimal or a fraction, has an exponent outside -100000 to 100000, or comes after an empty cell of any of the three kinds. The first such fault is the one that's found, with which moment it is. No refusal waits for a long number to be worked out.
- **One row.** Input with none of those faults is refused just when it has a comma outside its comments, and its moments aren't all on one line with a comma between each two. The first moment that's out of place is the one that's found.
- **Commas.** Commas separate a line's words just as spaces do, apart from empty cells and a `#` beside a comma, which may be refused. A line with no comma outside its comment is split at white space, up to the first lone `#`, apart from empty cells between tabs.
- **Refusing.** n points are refused just when one of the first 2n moments is missing or fails its condition. The first that does is the one that's found, with exactly how much too small it is. Later moments aren't checked. The conditions are that a polynomial's square has a positive average, and with `--positive`, that x times that square does too.
- **Points.** The exact points are the roots of a polynomial of degree n that's exactly orthogonal under your moments. Each printed point is one of them, rounded to nearest with ties to even, to at least the digits that you asked for. With `--positive`, every point is above 0, both exact and printed.
- **Weights.** Each printed weight is the exact Gaussian weight of its point, rounded the same way to the digits that you asked for.
- **Errors.** Each is exactly the sum of weight × point^k, less the moment, using the printed digits. An error or a relative error prints as exactly that fraction, or else rounded away from 0 to three digits, so it's never understated. With `--rounded` and no `--points`, that the errors are passed on unchanged from the chosen rule is only tested.
- **Rounded moments.** A decimal may be off by just half a unit in its Nth digit, and a fraction or a 0 not at all. Every possible set meets the conditions for the points that you get. If some set doesn't, the first condition that any set fails is the one that's found. Rounding is only blamed if the moments as written meet that condition. The points and weights are those of the moments as written.
- **Ranges.** Two of the possible sets have moments that are alternately high and low. Each `least` is the matching point of one, rounded down to the points' digits, and each `most` is that of the other, rounded up. That no other possible set goes further isn't proved here: see "Where the proofs stop".
- **Short decimals.** Each decimal's digits are counted as above. The list for n points has just those of the first 2n moments that are decimals with fewer than N digits. That it's in order, is made for the right count of points and is printed with every range is only tested.
- **How many points.** `--within P` refuses points just when a printed `least` or `most` is more than P% from its printed point, and finds the lowest such point. With `--rounded` and no `--points`, every larger count would be refused, and the reason that's kept is the one for one more point. Whether the points get extra digits, which can change that percentage, is only tested.

**Checked on every run,** in exact arithmetic. It's proved that no rule can be built without passing:
- Each weight is above 0, both exact and printed.
- There are n brackets, in order, and none touches another.
- The polynomial changes sign across each bracket, or is 0 at an end, so each holds exactly one exact point. Each holds its printed point too.
- With `--rounded`, the points of each of those two sets are separate and in order, so no range is given another point's end.

**Where the proofs stop.** The prover has no irrational numbers. So a claim about a root is about every fraction in an interval where the polynomial changes sign, and these steps are left to the textbook:
- Such an interval has a root, and what's proved of the fractions around it holds for the root too.
- A polynomial of degree n has at most n roots, so a bracket's root is the one that its point rounds.
- Gauss's theorem: those roots and weights reproduce m0 to m(2n-1).
- The conditions hold just when some distribution of n or more points has the moments.
- Chebyshev and Markov's theorem: no possible set has a point outside its range. It's also tested for up to 4 points, against every set that has each moment at its lowest or highest, and some in between.

**Only tested,** against an independent model, rules that are known in closed form, and generated distributions:
- The search for the points always finishes, and passes its checks.
- Brackets are no wider than they need be, and points and brackets get extra digits only when they need them.
- Where the input's lines end, and so where a comment ends.
- The options, with their defaults and limits, and the exit codes.
- The layout of the tables and of each number, such as its trailing zeros and when it has an exponent, and that exact errors are in lowest terms.
- Messages, including the bad word, line number or amount in them, and how long a refusal takes.

# quadrature

This command replaces a whole distribution, such as the sizes of the droplets in a spray, with a few representative points and a weight for each. You give it the distribution's moments, which are the averages of its successive powers. It prints the Gaussian quadrature rule that has the same moments, and the error that's left by printing only so many digits.

## Running it
Build it with `stet build -o quadrature`. Then give it the moments m0, m1, m2, ... on standard input, or name a file that has them. The first moment, m0, is the total weight. That's 1 for plain averages, and may be any positive number, such as droplets per cubic meter. Each two moments give one point, so n points reproduce m0 to m(2n-1).

```
$ echo '1 1 2 6 24 120' | ./quadrature --positive --digits 6
point     weight     bracket-low  bracket-high
0.415775  0.711093   0.415774     0.415775
2.29428   0.278518   2.29428      2.29429
6.28995   0.0103893  6.28994      6.28995

moment  error     relative-error
m0      3.00e-7   3.00e-7
m1      1.15e-6   1.15e-6
m2      3.57e-6   1.79e-6
m3      1.87e-5   3.12e-6
m4      0.000122  5.07e-6
m5      0.000832  6.93e-6
```

The first table has each point and its weight, and a bracket that holds both the printed point and the exact one. Every digit is right for the moments that you gave, however badly they cancel. The second table has each moment as the printed rule gives it, less the moment that you gave.

If the moments can't support the points, the command names the first condition that fails:

```
$ echo '1 2.5e-5 6e-10 2e-14' | ./quadrature
quadrature: the moments support only 1 of 2 points: the variance must be positive, but m2 is about 2.50e-11 too small
```

The moments are taken as exact. **If yours were measured, or saved to a fixed number of digits, use `--rounded`,** which the next section explains.

| Option | Meaning |
|-|-|
| `-n`, `--points N` | Print N points. The default is one for each two moments, or with `--rounded`, the most that wouldn't be refused. |
| `-d`, `--digits N` | Print N significant digits in each point and weight, from 1 to 1000000. The default is 15. |
| `--positive` | Refuse moments that would put a point at 0 or below. Use it for sizes, since without it `1 1 2 3` gives a point at -0.618, with no warning. |
| `--exact-errors` | Print the errors as exact fractions, and not to three digits. |
| `--rounded N` | Take the decimal moments to be rounded to N significant digits, from 1 to 1000, and give each point a range. It implies `--positive`. |
| `--within P` | With `--rounded`, refuse points unless each range is within P% of its point. P is above 0, such as `5` or `0.25`. |

The exit code is 0 for a rule, 1 if the moments can't support one or it misses `--within`, 2 for bad input or a bad option, and 3 if the output couldn't be written. A reader that goes away, as `head` does, ends the command quietly with 141.

## Rounded moments
With `--rounded N`, each decimal moment may be off by up to half a unit in its Nth significant digit, however many digits it's written with. With N = 3, `1` stands for 0.995 to 1.005. A fraction, such as `1/1`, is exact. Any choice of values within those limits is a *possible set*, and you only get points that every possible set supports.

```
$ echo '1.000000e9 2.009105e4 4.073336e-1 8.333801e-6 1.720605e-10 3.584795e-15 7.536897e-20 1.599065e-24' > spray
$ ./quadrature spray --rounded 7 --digits 4
quadrature: using 3 points, since the moments support only 3 of 4 points: the Hankel determinant of m0 to m6 must be positive, but rounding leaves that in doubt
point     weight   bracket-low  bracket-high  least     most
1.738e-5  2.530e8  1.738e-5     1.739e-5      1.718e-5  1.755e-5
2.051e-5  6.454e8  2.050e-5     2.051e-5      2.029e-5  2.073e-5
2.420e-5  1.017e8  2.419e-5     2.420e-5      2.395e-5  2.449e-5

moment  error     relative-error
m0      1.00e5    0.000100
m1      4.39      0.000219
m2      0.000143  0.000350
m3      4.11e-9   0.000493
m4      1.12e-13  0.000646
m5      2.90e-18  0.000809
```

The rule and its errors are still for the moments as written. The columns `least` and `most` give each point's range, which is the lowest and highest that the point is for any possible set. They're rounded down and up to as many digits as the points have, and neighbors' ranges may overlap.

With `--within P`, the points are also refused if a printed `least` or `most` is more than P% from its printed point:

```
$ ./quadrature spray --rounded 7 --digits 4 --within 1 --points 3
quadrature: point 1 of 3 isn't within 1%: it may be from 1.718e-5 to 1.755e-5
```

Without `--points`, you get the most points that wouldn't be refused. If that's fewer than one for each two moments, standard error says why there isn't one more, and the exit code is still 0. If every count would be refused, you get the refusal for 1 point.

**Weights get no range, and can be far less certain than points.** The file `spray` passes `--rounded 7 --within 1.5 -d 4`. But its third weight, 1.017e8, is 7.938e7 for one possible set and 1.248e8 for another.

**Without `--rounded`, rounding noise can become a size.** These are the moments of a lognormal distribution with median 2e-5 and sigma 0.1, to seven digits. Its true fourth point is 2.618e-5, but they give 0.0001102, with no warning. With `--rounded 7`, the command stops at three points.

```
$ echo '1.000000e0 2.010025e-5 4.080805e-10 8.368223e-15 1.733259e-19 3.626075e-24 7.662191e-29 1.635355e-33' > lognormal
$ ./quadrature lognormal --positive --digits 4 | head -5
point      weight     bracket-low  bracket-high
1.727e-5   0.2563     1.727e-5     1.728e-5
2.055e-5   0.6443     2.055e-5     2.056e-5
2.445e-5   0.09943    2.445e-5     2.446e-5
0.0001102  2.810e-10  0.0001101    0.0001102
```

**A decimal with fewer than N digits is named.** A range takes the missing digits of such a *short decimal* to be zeros, and may miss the true point if they weren't. So the last line on standard error lists the short decimals that the rule uses, if there are any. That doesn't affect the rule or the exit code. A refusal by `--within` also ends by naming those that the refused points use.

```
$ echo '1.000000 0.104603 0.011972 0.001499' | ./quadrature --rounded 7 > rule
quadrature: written with fewer than 7 digits: m1 m2 m3 (the ranges take the missing digits to be zeros)
```

Digits are counted from the first that isn't 0 to the last before any exponent, so `0.0150` and `1.50e9` have three, and `1` has one. Fractions are never listed.

## Writing the input
A moment is a decimal (`12`, `0.25`, `1.5e-6`) or a fraction of whole numbers (`-3/4`), of any length. White space separates the moments, over any number of lines, or else they're one row with commas. An exponent has to be from -100000 to 100000, even in a moment that's 0 or isn't used, though a printed number's may be larger. Any other word is refused, and so are semicolons, quotes and headings. The first bad word is named at once.

**A `#` that's a word by itself begins a comment,** which may hold anything and ends with its line. Outside a comment, any other word with a `#` in it is refused, such as `#N/A`, `1.#INF` or `#note`. So is a cell that's just `#`, as in `1,1,#,6`, which would hide the moments after it.

```
$ printf '1\n1\n2\n#N/A\n24\n120\n' | ./quadrature
quadrature: line 4: m3 isn't a decimal or a fraction: #N/A (only a # on its own begins a comment)
```

**Input with a comma is one row.** The rows `1,1,2,6`, `1, 1, 2, 6` and `1 , 1 , 2 , 6` are each m0 to m3. A comma is never part of a number, so `2,5` and `1,000` are two moments each. If there's any comma outside the comments, all the moments must be on one line, with a comma between each two. The first moment that has no comma before it, or isn't on m0's line, is named, even if it isn't used. A bad word, a bad exponent or an empty cell is named ahead of it, wherever that is.

```
$ printf '1,1,2,6\n30,300,6000,180000\n' | ./quadrature
quadrature: line 2: m4 is out of place: input with commas must be one row, with a comma between each two moments
```

**An empty cell is refused,** since it would move the later moments, unless only empty cells and comments come after it.

```
$ echo '1,1,,6,24,120' | ./quadrature
quadrature: line 1: m2 is an empty cell
```

There are three kinds of empty cell:
- A comma has only white space back to the comma before it, or to the start of its line.
- A line after the first moment has nothing but spaces and tabs. A line with a comment isn't blank.
- Two or more tabs stand between neighboring words on one line, with no comma between those words. Tabs that indent a line, end it, or come before its comment are harmless.

### What can't be noticed
These mistakes can still give a rule for other moments than you meant, with no warning:
- Input without commas has a second distribution, or a number with a space in it, such as `48 000`. Each is read as more moments.
- There's a cell too many or too few at the start, such as a step number or a missing m0, even if a blank line or a tab is left in m0's place.
- The file is cut short, even inside its last number.
- A moment is missing, with no empty cell in its place. In input without commas, that includes one that leaves only a comment, or tabs at the start or the end of a line.
- Numbers have commas inside them, and the input still makes one row, as `1,20,800,48,000` does.

## How long it takes
On four cores, 5 points take 4 ms, or half a second at 100,000 digits. The uniform distribution takes 30 ms for 100 points and 20 s for 1,000. These cases are slower:
- Long, irregular moments cost more, so 80 points from 170-digit moments take 2 s. Getting back every bin of a long histogram took 10 s for 100 bins, and 70 s for 150.
- `--rounded N` takes about three times as long if N is small, and more if it has to settle for fewer points. A large N costs far more. The moments 0! to 199! take under 0.1 s with `--positive`, and 79 s with `--rounded 1000`.
- Without `--points`, each count that `--within` refuses costs a rule of its own. If `--digits` is too coarse to meet P, 300 points of the uniform distribution take half a minute.
- `--exact-errors` is slow with very many digits. At a million digits, `1 1 2 6` takes about two minutes with it, and seconds without.

## What's proved and what's tested
The proofs cover every run that finishes. None says that a run does finish, or that it never stops at one of its own checks. They start from the input's lines and the options' values, and end at the numbers to print. The code that hands those over and prints them is only tested.

### Proved
- **Your moments are read as you wrote them.** Each word outside a comment is read, in order, as exactly the number that it spells, whether spaces or commas separate the words.
- **Bad input is caught.** Input is refused just when it has a bad word, a bad exponent or an empty cell before a word, or has commas and isn't one row. The right fault is found, with which moment it is, and without working out any long number.
- **Moments are only refused for a true reason.** Without `--rounded`, n points are refused just when one of the first 2n moments is missing or fails its condition. The first such moment is found, with exactly how much too small it is.
- **Every digit of a point or a weight is right.** Each is the exact Gaussian value, rounded to nearest with ties to even. Weights have the digits that you asked for, and points have at least that many. With `--positive`, every point is above 0, both exact and printed.
- **The errors are those of the printed digits.** Each is worked out exactly. It prints as that fraction, or else is rounded away from 0 to three digits, so it's never understated.
- **With `--rounded`, every possible set supports the points that you get.** Those sets let each decimal be off by just half a unit in its Nth digit, and a fraction or a 0 not at all. If some set doesn't, the first condition that any set fails is found, and rounding is only blamed if the moments as written meet it. The points and weights are those of the moments as written.
- **Each range runs between the points of two possible sets,** rounded outward. Those are the sets whose moments are alternately high and low. That no other set goes further is left to the textbook, as below.
- **`--within` refuses just the points that miss it,** and finds the lowest of them. Without `--points`, every larger count would be refused, and the reason that's kept is the one for one more point.
- **The list of short decimals is right.** For any count of points, it has just the decimals that they use and that have too few digits.

The main claims are in the modules `solution`, `rule`, `input`, `row`, `literal`, `report`, `possible` and `ranged`.

### Checked on every run
The command checks these in exact arithmetic, and it's proved that no rule can be built without passing:
- Each weight is above 0, both exact and printed.
- Each point has a bracket. The brackets are in order, and none touches another.
- Each bracket holds its printed point, and a root of the polynomial whose roots are the exact points.
- With `--rounded`, the points of each of the two extreme sets are separate and in order, so no range is given another point's end.

### Left to the textbook
The prover has no irrational numbers. So it takes the exact points to be the roots of a polynomial of degree n that's proved orthogonal under your moments, and reasons about the fractions around each root. These steps aren't proved here:
- An interval where the polynomial changes sign has a root, and what's proved of the fractions around it holds for the root too.
- A polynomial of degree n has at most n roots, so each bracket has just one, which is the one that its point rounds.
- By Gauss's theorem, those roots and weights reproduce m0 to m(2n-1).
- The conditions hold just when some distribution of n or more points has the moments. They are that a polynomial's square has a positive average, and with `--positive`, that x times that square does too.
- By Chebyshev and Markov's theorem, no possible set has a point outside its range. That's also tested for up to 4 points, against every set that has each moment at its lowest or highest, and some in between.

### Only tested
The tests use an independent model, rules that are known in closed form, and generated distributions. They alone check the following:
- The search for the points always finishes, and passes its checks.
- Brackets are no wider than they need be. Points and brackets get extra digits only when they need them, which can change whether `--within` is met.
- With `--rounded` and no `--points`, the errors are passed on unchanged from the chosen rule.
- The short decimals are listed in order, for the right count of points, and with every range.
- The input's lines, and so its comments, end where they should.
- The options have their defaults and limits, and the exit codes are right.
- The tables and each number are laid out as they should be, with the right trailing zeros and exponents, and exact errors are in lowest terms.
- Messages have the right words, line numbers and amounts, and a refusal of bad input comes quickly.

To run the proofs and the tests, use `stet prove --thorough` and then `stet test --thorough --scripts`.

## How it works
1. `input` checks the moments' text, which `row` cuts into words and `literal` reads as numbers.
2. `orthogonal` derives each orthogonal polynomial from the two before it, in whole numbers with common factors taken out. Each step needs one more Hankel determinant to be positive.
3. `isolation` separates the last polynomial's roots by Sturm counts, and `root` narrows each by sign tests in multiword fixed point (`interval`), adding bits until the sign is certain.
4. `weight` puts positive bounds on each exact weight, and narrows them until they round alike. An exact tie is settled by algebra.
5. `rule` checks the printed rule in exact arithmetic, `errors` works out what it leaves, and `report` words the results.
6. With `--rounded`, `ranged` does step 2 for the two extreme sets (`possible`), and `range` rounds their points outward.

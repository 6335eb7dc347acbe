# quadrature

Turns a distribution's exact moments into a few Gaussian sample points and weights. All the digits that it prints are right, however badly the moments cancel, and it reports the error that's left by printing only those digits.

`stet build -o quadrature` builds it. Give it the moments m0, m1, m2, ... in a file or on standard input. n points take 2n moments, and reproduce them all.

```
$ echo '1 1 2 6 24 120' | ./quadrature --digits 6
point     weight     bracket-low  bracket-high
0.415775  0.711093   0.415774     0.415775
2.29428   0.278518   2.29428      2.29429
6.28995   0.0103893  6.28994      6.28995

moment  error     relative-error
m0      3.00e-7   3.00e-7
m1      1.15e-6   1.15e-6
m2      3.57e-6   1.79e-6
m3      1.87e-5   3.12e-6
m4      0.000122  5.07e-6
m5      0.000832  6.93e-6
```

The first table has each point and its weight, rounded to nearest, and a bracket that holds both the printed point and the exact one. The second has each moment as the printed rule gives it, less the moment that you gave.

If the moments can't support the points, it names the first condition that fails:

```
$ echo '1 2.5e-5 6e-10 2e-14' | ./quadrature
quadrature: the moments support only 1 of 2 points: the variance must be positive, but m2 is about 2.50e-11 too small
```

Moments are decimals (`12`, `0.25`, `1.5e-6`) or fractions of whole numbers (`-3/4`), of any length, and are taken as exact. White space separates them, and `#` begins a comment.

| Option | Meaning |
|-|-|
| `-n`, `--points N` | How many points. The default is one for each two moments. |
| `-d`, `--digits N` | Significant digits in each point and weight. The default is 15. |
| `--positive` | Refuse moments that would put a point at 0 or below. Use it for sizes. |
| `--exact-errors` | Print the errors as exact fractions, and not to three digits. |

It exits with 0 for a rule, 1 if the moments can't support one, 2 for bad input or a bad option, and 3 if the output couldn't be written.

## How it works
1. `orthogonal` derives each orthogonal polynomial from the two before it, in whole numbers with common factors taken out. Each step needs one more Hankel determinant to be positive.
2. `isolation` separates the last polynomial's roots by Sturm counts, and `root` narrows each by sign tests in multiword fixed point (`interval`), adding bits until the sign is certain.
3. `weight` puts positive bounds on each exact weight, and narrows them until they round alike. An exact tie is settled by algebra.
4. `rule` checks the printed rule in exact arithmetic, and `errors` works out what it leaves.

On four cores, 5 points take 4 ms, or half a second at 100,000 digits. The uniform distribution takes 30 ms for 100 points and 20 s for 1,000. Long, irregular moments cost more: 80 points from 170-digit moments take 2 s.

## What's proved and what's tested
**Proved:**
- Whenever the moments are accepted for n points, the polynomial that's derived has degree n and is exactly orthogonal under them. That's what makes its roots the Gaussian points. Reading the moments from text is only tested.
- Each error is exactly the sum of weight × point^k, less the moment, with the weights and points read back from their printed text. The reader itself, the relative error, rounding the errors and laying out the tables are only tested.

**Checked on every run,** in exact arithmetic on the printed digits. It's proved that no rule can be built without passing:
- There are n brackets, in order, and none touches another.
- The polynomial changes sign across each bracket, or is 0 at an end, so each has exactly one Gaussian point. Each has its printed point too.
- Every printed weight is above 0.

**Only tested,** against an independent model, rules that are known in closed form, and generated distributions:
- Points and weights are the exact ones, correctly rounded.
- The bounds on each exact weight hold. Every run checks that they're positive.
- Moments are refused just when a condition fails, and the first one is named. That includes `--positive`.
- The search always finishes.

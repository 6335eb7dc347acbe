# Notes

## Open questions about the spec
- **Does the list of moments begin with m0 or m1?** Here it begins with m0, the total weight. That's 1 for plain averages, and may be any positive number, such as droplets per cubic meter.
- **Are "digits" significant digits or decimal places?** Significant digits, since sizes and weights span many powers of ten, and a small weight mustn't print as 0.
- **What if two points look the same at the requested digits?** They couldn't lie in separate brackets, so all the points get more digits, and the output says so.

## Rules that must always hold
1. The rule is the Gaussian one for my moments: before rounding, n points reproduce m0 to m(2n-1) exactly, however severe the cancellation.
2. Each point lies in its own bracket, and the brackets are in order and never touch.
3. No weight is zero or negative.
4. Every digit of a point or a weight is right: it's the exact value, rounded to nearest.
5. If my moments can't support the points that I asked for, I get no rule, and I'm told the first condition that fails. If they can, I'm never refused.
6. The reported errors are what I get if I use the printed digits in exact arithmetic.

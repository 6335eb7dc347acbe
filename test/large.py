#!/usr/bin/env python3
"""Runs the built program, $PROGRAM, on large cases whose answers are known in closed form."""
import math
import os
import subprocess
from decimal import Context, Decimal
from fractions import Fraction


def nodes(moments, digits, *arguments):
    command = [os.environ["PROGRAM"], f"--digits={digits}", *arguments]
    text = "\n".join(map(str, moments))
    ran = subprocess.run(command, input=text, capture_output=True, text=True, timeout=120, check=True)
    return [line.split() for line in ran.stdout.split("\n\n")[0].splitlines()[1:]]


def chebyshev_rule(n, digits, weight):
    """Chebyshev's points are cosines, and every weight is 1/n."""
    moments = [0 if k % 2 else Fraction(math.comb(k, k // 2), 2**k) for k in range(2 * n)]
    rule = nodes(moments, digits)
    assert len(rule) == n
    for i, node in enumerate(rule):
        cosine = -math.cos((2 * i + 1) * math.pi / (2 * n))
        assert float(node[0]) == float(f"{cosine:.{digits}g}") and node[1] == weight


def refusal(text, *arguments):
    command = [os.environ["PROGRAM"], *arguments]
    ran = subprocess.run(command, input=text, capture_output=True, text=True, timeout=10)
    assert (ran.returncode, ran.stdout) == (2, "")
    return ran.stderr


# A refusal doesn't wait for the moments before it, which would take minutes to work out.
slow_moments = "1e100000\n" * 300_000
assert "line 300001: m300000 has an exponent outside" in refusal(slow_moments + "1e100001")
slow_row = slow_moments.replace("\n", ",")
assert "line 1: m300000 has an exponent outside" in refusal(slow_row + "1e100001")
assert "line 1: m300000 is an empty cell" in refusal(slow_row + "," * 1_000_000 + "1")
assert "line 300001: m300000 is an empty cell" in refusal(slow_moments + "\n" * 1_000_000 + "1")
slow_tabs = slow_moments.replace("\n", "\t")
assert "line 1: m300000 is an empty cell" in refusal(slow_tabs + "\t" * 1_000_000 + "1")
assert "line 1: m300001 is out of place" in refusal(slow_row + "48 000")
assert "line 2: m300000 is out of place" in refusal(slow_row + "\n1")
assert "line 2: m1 is out of place" in refusal(slow_moments + ",")
assert "--digits must be" in refusal(slow_moments, "--digits=1000001")
assert "--rounded must be" in refusal(slow_moments, "--rounded=1001")
assert "--within must be" in refusal(slow_moments, "--rounded=7", "--within=0")

chebyshev_rule(500, 8, "0.0020000000")

# Every weight is 0.00390625, which is a tie at five digits.
chebyshev_rule(256, 5, "0.0039062")

# The normal distribution's largest point of three is the square root of 3.
assert nodes([1, 0, 1, 0, 3, 0], 50_000)[2][0] == str(Context(prec=50_000).sqrt(Decimal(3)))

# On 0 to 4, Chebyshev's moments are whole numbers. At 1000 digits they move no printed digit, so
# each range is its point's bracket.
rule = nodes([math.comb(2 * k, k) for k in range(40)], 100, "--rounded=1000")
assert len(rule) == 20 and all(node[4:] == node[2:4] for node in rule)

# The counts that are far beyond what 7 digits support aren't tried one by one.
uniform = [Context(prec=7).divide(1, k + 1) for k in range(20_000)]
assert len(nodes(uniform, 15, "--rounded=7")) == 5

# A refusal repeats a range in full, however long it is.
arguments = [os.environ["PROGRAM"], "--rounded=2", "--within=1", "--digits=100000"]
ran = subprocess.run(arguments, input="1/1 2", capture_output=True, text=True, timeout=120)
ending = f"from 1.95{'0' * 99_997} to 2.05{'0' * 99_997} (taking the missing digits of m1 to be zeros)\n"
assert ran.returncode == 1 and ran.stderr.endswith(ending)

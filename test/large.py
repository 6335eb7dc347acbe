#!/usr/bin/env python3
"""Runs the built program, $PROGRAM, on cases that are too large for the other tests.

Large rules are compared with answers that are known in closed form. Large inputs that are bad have
to be refused quickly, and with the right message.
"""
import math
import os
import subprocess
from decimal import Context, Decimal
from fractions import Fraction

# Working these out would take minutes, so a refusal that waits for them runs out of time.
SLOW_MOMENTS = ["1e100000"] * 300_000


def run(text, *arguments, timeout=120):
    command = [os.environ["PROGRAM"], *arguments]
    return subprocess.run(command, input=text, capture_output=True, text=True, timeout=timeout)


def nodes(moments, digits, *arguments):
    """Returns the cells of each row of the first table."""
    ran = run("\n".join(map(str, moments)), f"--digits={digits}", *arguments)
    assert ran.returncode == 0, ran.stderr
    return [line.split() for line in ran.stdout.split("\n\n")[0].splitlines()[1:]]


def check_chebyshev_rule(n, digits, weight):
    """Chebyshev's points are cosines, and every weight is 1/n."""
    moments = [0 if k % 2 else Fraction(math.comb(k, k // 2), 2**k) for k in range(2 * n)]
    rule = nodes(moments, digits)
    assert len(rule) == n
    for i, node in enumerate(rule):
        cosine = -math.cos((2 * i + 1) * math.pi / (2 * n))
        assert float(node[0]) == float(f"{cosine:.{digits}g}") and node[1] == weight


def check_many_points():
    check_chebyshev_rule(500, 8, "0.0020000000")


def check_many_tied_weights():
    """Every weight is 0.00390625, which is a tie at five digits."""
    check_chebyshev_rule(256, 5, "0.0039062")


def check_many_digits():
    """The normal distribution's largest point of three is the square root of 3."""
    assert nodes([1, 0, 1, 0, 3, 0], 50_000)[2][0] == str(Context(prec=50_000).sqrt(Decimal(3)))


def check_many_rounded_digits():
    """On 0 to 4, Chebyshev's moments are whole numbers.

    At 1000 digits they move no printed digit, so each range is its point's bracket.
    """
    rule = nodes([math.comb(2 * k, k) for k in range(40)], 100, "--rounded=1000")
    assert len(rule) == 20 and all(node[4:] == node[2:4] for node in rule)


def check_many_rounded_moments():
    """The counts that are far beyond what 7 digits support aren't tried one by one."""
    uniform = [Context(prec=7).divide(1, k + 1) for k in range(20_000)]
    assert len(nodes(uniform, 15, "--rounded=7")) == 5


def check_refusal_repeats_long_range():
    ran = run("1/1 2", "--rounded=2", "--within=1", "--digits=100000")
    zeros = "0" * 99_997
    ending = f"from 1.95{zeros} to 2.05{zeros} (taking the missing digits of m1 to be zeros)\n"
    assert ran.returncode == 1 and ran.stderr.endswith(ending)


def check_quick_refusal(message, text, *arguments):
    ran = run(text, *arguments, timeout=10)
    assert (ran.returncode, ran.stdout) == (2, "") and message in ran.stderr, (message, ran.stderr)


def check_bad_input_is_refused_quickly():
    column, row, tabbed = (separator.join(SLOW_MOMENTS) + separator for separator in "\n,\t")
    for message, text in [
        ("line 300001: m300000 has an exponent outside", column + "1e100001"),
        ("line 1: m300000 has an exponent outside", row + "1e100001"),
        ("line 1: m300000 is an empty cell", row + "," * 1_000_000 + "1"),
        ("line 300001: m300000 is an empty cell", column + "\n" * 1_000_000 + "1"),
        ("line 1: m300000 is an empty cell", tabbed + "\t" * 1_000_000 + "1"),
        ("line 1: m300001 is out of place", row + "48 000"),
        ("line 2: m300000 is out of place", row + "\n1"),
        ("line 2: m1 is out of place", column + ","),
    ]:
        check_quick_refusal(message, text)


def check_bad_options_are_refused_quickly():
    column = "\n".join(SLOW_MOMENTS) + "\n"
    check_quick_refusal("--digits must be", column, "--digits=1000001")
    check_quick_refusal("--rounded must be", column, "--rounded=1001")
    check_quick_refusal("--within must be", column, "--rounded=7", "--within=0")


def main():
    check_many_points()
    check_many_tied_weights()
    check_many_digits()
    check_many_rounded_digits()
    check_many_rounded_moments()

    check_refusal_repeats_long_range()
    check_bad_input_is_refused_quickly()
    check_bad_options_are_refused_quickly()


main()

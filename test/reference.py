#!/usr/bin/env python3
"""Compares the built program, $PROGRAM, with a slow and plain model, on varied moments.

The model shares no method with the program. It eliminates in the whole Hankel matrix, bisects each
root, and takes each weight from a Lagrange polynomial.
"""
import math
import os
import random
import subprocess
from decimal import ROUND_HALF_EVEN, ROUND_UP, Context, Decimal
from fractions import Fraction

BISECTIONS = 400


def rounded(x, digits, rounding=ROUND_HALF_EVEN):
    context = Context(prec=digits, rounding=rounding)
    return Fraction(context.divide(Decimal(x.numerator), Decimal(x.denominator)))


def solve_hankel(moments, n):
    """Returns the monic orthogonal polynomial, or else the order of the first bad moment."""
    rows = [moments[i : i + n + 1] for i in range(n)]
    for k in range(n):
        if rows[k][k] <= 0:
            return 2 * k
        rows[k] = [entry / rows[k][k] for entry in rows[k]]
        for i in range(n):
            if i != k:
                rows[i] = [a - rows[i][k] * b for a, b in zip(rows[i], rows[k])]
    return [-row[n] for row in rows] + [Fraction(1)]


def value(polynomial, x):
    total = 0
    for coefficient in reversed(polynomial):
        total = total * x + coefficient
    return total


def bisect(polynomial, low, high):
    at_low = value(polynomial, low)
    assert low == high and at_low == 0 or low < high and at_low * value(polynomial, high) < 0
    for _ in range(BISECTIONS):
        middle = (low + high) / 2
        if value(polynomial, middle) * at_low > 0:
            low = middle
        else:
            high = middle
    return high


def weight_at(root, polynomial, moments):
    quotient = [value(polynomial[j:], root) for j in range(1, len(polynomial))]
    return sum(c * m for c, m in zip(quotient, moments)) / value(quotient, root)


def run(moments, *arguments):
    command = [os.environ["PROGRAM"], *arguments]
    text = "\n".join(map(str, moments))
    return subprocess.run(command, input=text, capture_output=True, text=True, timeout=60)


def tables(output):
    return [[line.split() for line in table.splitlines()[1:]] for table in output.split("\n\n")]


def check_nodes(nodes, polynomial, moments, digits, point_digits):
    assert len(nodes) == len(polynomial) - 1
    assert all(left[3] < right[2] for left, right in zip(nodes, nodes[1:]))
    for point, weight, low, high in nodes:
        root = bisect(polynomial, low, high)
        assert low <= point <= high and point == rounded(root, point_digits)
        assert 0 < weight == rounded(weight_at(root, polynomial, moments), digits)


def check_errors(nodes, moments, short_rows, exact_rows):
    assert len(short_rows) == len(exact_rows) == len(moments)
    for order, moment in enumerate(moments):
        error = sum(weight * point**order for point, weight, _, _ in nodes) - moment
        relative = error / abs(moment) if moment else None
        assert exact_rows[order] == [f"m{order}", str(error), str(relative) if moment else "-"]
        assert Fraction(short_rows[order][1]) == rounded(error, 3, ROUND_UP)
        assert not moment or Fraction(short_rows[order][2]) == rounded(relative, 3, ROUND_UP)


def check(moments, digits):
    """Returns true if the moments have a rule."""
    n = len(moments) // 2
    polynomial = solve_hankel(moments, n)
    ran = run(moments, f"--digits={digits}")
    if isinstance(polynomial, int):
        assert ran.returncode == 1 and ran.stdout == ""
        assert f"only {polynomial // 2} of {n} " in ran.stderr
        return False

    assert ran.returncode == 0
    node_rows, short_rows = tables(ran.stdout)
    nodes = [[Fraction(cell) for cell in row] for row in node_rows]
    point_digits = int(ran.stderr.split()[-2]) if ran.stderr else digits
    check_nodes(nodes, polynomial, moments, digits, point_digits)
    _, exact_rows = tables(run(moments, f"--digits={digits}", "--exact-errors").stdout)
    check_errors(nodes, moments, short_rows, exact_rows)
    return True


def random_moments(generator):
    """Returns moments of more atoms than points, so that the points are mostly irrational."""
    n = generator.randint(1, 6)
    center = generator.choice([0, 0, 1, -1000])
    scale = Fraction(10) ** generator.randint(-9, 9)
    atoms = [
        (
            (center + Fraction(generator.randint(-999, 999), 7 ** generator.randint(1, 6))) * scale,
            Fraction(generator.randint(1, 99), 13 ** generator.randint(1, 9)),
        )
        for _ in range(n + 3)
    ]
    moments = [sum(weight * point**order for point, weight in atoms) for order in range(2 * n)]

    # Measured moments are rounded, which often leaves some that no distribution has.
    kept = generator.choice([None, 4, 12, 40])
    return [rounded(moment, kept) for moment in moments] if kept else moments


def main():
    assert check([Fraction(1, order + 1) for order in range(24)], 40)
    assert check([Fraction(math.factorial(order)) for order in range(24)], 25)
    assert check([Fraction(2) ** (order * order) for order in range(16)], 15)

    generator = random.Random(1)
    cases = 80
    rules = 0
    for case in range(cases):
        print("case", case)
        rules += check(random_moments(generator), generator.choice([1, 2, 6, 15, 30]))
    assert cases / 2 < rules < cases, "the cases should have both rules and refusals"


main()

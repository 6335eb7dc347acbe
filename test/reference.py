#!/usr/bin/env python3
"""Compares the built program, $PROGRAM, with a slow and plain model, on varied moments.

The model shares no method with the program. It eliminates in the whole Hankel matrix, bisects each
root, and takes each weight from a Lagrange polynomial.
"""
import itertools
import math
import os
import random
import subprocess
from decimal import ROUND_CEILING, ROUND_FLOOR, ROUND_HALF_EVEN, ROUND_UP, Context, Decimal
from fractions import Fraction

BISECTIONS = 400


def rounded(x, digits, rounding=ROUND_HALF_EVEN):
    context = Context(prec=digits, rounding=rounding)
    return Fraction(context.divide(Decimal(x.numerator), Decimal(x.denominator)))


def written(x, digits):
    """Returns the text of a number that has at most this many digits, by the rules in NOTES.md."""
    if x == 0:
        return "0"
    exact = Context(prec=digits).divide(Decimal(x.numerator), Decimal(x.denominator))
    exponent = exact.adjusted()
    if -4 <= exponent < digits:
        return f"{exact:.{digits - 1 - exponent}f}"
    return f"{exact:.{digits - 1}e}".replace("e+", "e")


def solve_hankel(moments, n):
    """Returns the monic orthogonal polynomial, or else the order of the first bad moment."""
    rows = [moments[i : i + n + 1] for i in range(n)]
    for k in range(n):
        if rows[k][k] <= 0:
            return 2 * k
        rows[k] = [entry / rows[k][k] for entry in rows[k]]
        for i in range(n):
            if i != k:
                rows[i] = [a - rows[i][k] * b for a, b in zip(rows[i], rows[k])]
    return [-row[n] for row in rows] + [Fraction(1)]


def value(polynomial, x):
    total = 0
    for coefficient in reversed(polynomial):
        total = total * x + coefficient
    return total


def bisect(polynomial, low, high):
    at_low = value(polynomial, low)
    assert low == high and at_low == 0 or low < high and at_low * value(polynomial, high) < 0
    for _ in range(BISECTIONS):
        middle = (low + high) / 2
        if value(polynomial, middle) * at_low > 0:
            low = middle
        else:
            high = middle
    return high


def weight_at(root, polynomial, moments):
    quotient = [value(polynomial[j:], root) for j in range(1, len(polynomial))]
    return sum(c * m for c, m in zip(quotient, moments)) / value(quotient, root)


def run(moments, *arguments):
    command = [os.environ["PROGRAM"], *arguments]
    text = "\n".join(map(str, moments))
    return subprocess.run(command, input=text, capture_output=True, text=True, timeout=60)


def tables(output):
    return [[line.split() for line in table.splitlines()[1:]] for table in output.split("\n\n")]


def digit_counts(digits):
    return [digits] + [digits + 2**k for k in range(7)]


def expected_rows(roots, weights, digits):
    """Returns the first table's cells, and the digits in each point."""
    point_digits = next(
        count for count in digit_counts(digits) if len({rounded(x, count) for x in roots}) == len(roots)
    )
    points = [rounded(x, point_digits) for x in roots]
    for count in digit_counts(digits):
        lows = [rounded(min(pair), count, ROUND_FLOOR) for pair in zip(roots, points)]
        highs = [rounded(max(pair), count, ROUND_CEILING) for pair in zip(roots, points)]
        if count >= point_digits and all(high < low for high, low in zip(highs, lows[1:])):
            break
    rows = [
        [written(point, point_digits), written(weight, digits), written(low, count), written(high, count)]
        for point, weight, low, high in zip(points, weights, lows, highs)
    ]
    return rows, point_digits


def check_nodes(node_rows, polynomial, moments, digits, point_digits):
    nodes = [[Fraction(cell) for cell in row] for row in node_rows]
    assert len(nodes) == len(polynomial) - 1
    assert all(left[3] < right[2] for left, right in zip(nodes, nodes[1:]))
    roots = [bisect(polynomial, low, high) for _, _, low, high in nodes]
    for root, (point, weight, low, high) in zip(roots, nodes):
        assert low <= point <= high and point == rounded(root, point_digits)
        assert 0 < weight == rounded(weight_at(root, polynomial, moments), digits)
    assert (node_rows, point_digits) == expected_rows(roots, [node[1] for node in nodes], digits)


def check_errors(nodes, moments, short_rows, exact_rows):
    assert len(short_rows) == len(exact_rows) == len(moments)
    for order, moment in enumerate(moments):
        error = sum(weight * point**order for point, weight, _, _ in nodes) - moment
        relative = error / abs(moment) if moment else None
        assert exact_rows[order] == [f"m{order}", str(error), str(relative) if moment else "-"]
        assert short_rows[order][1] == written(rounded(error, 3, ROUND_UP), 3)
        assert short_rows[order][2] == (written(rounded(relative, 3, ROUND_UP), 3) if moment else "-")


def check(moments, digits):
    """Returns true if the moments have a rule."""
    n = len(moments) // 2
    polynomial = solve_hankel(moments, n)
    ran = run(moments, f"--digits={digits}")
    if isinstance(polynomial, int):
        assert ran.returncode == 1 and ran.stdout == ""
        assert f"only {polynomial // 2} of {n} " in ran.stderr
        return False

    assert ran.returncode == 0
    node_rows, short_rows = tables(ran.stdout)
    nodes = [[Fraction(cell) for cell in row] for row in node_rows]
    point_digits = int(ran.stderr.split()[-2]) if ran.stderr else digits
    check_nodes(node_rows, polynomial, moments, digits, point_digits)
    _, exact_rows = tables(run(moments, f"--digits={digits}", "--exact-errors").stdout)
    check_errors(nodes, moments, short_rows, exact_rows)
    return True


def first_failure(moments, positive):
    """Returns the order of the first moment that isn't above its bound, and how far below it is."""
    for order in range(0, len(moments), 1 if positive else 2):
        lower = solve_hankel(moments[order % 2 :], order // 2)
        margin = sum(c * m for c, m in zip(lower, moments[order - order // 2 :]))
        if margin <= 0:
            return order, -margin
    return None


def condition(order):
    names = ["the total weight", "the mean", "the variance"]
    name = names[order] if order < 3 else f"the Hankel determinant of m{order % 2} to m{order}"
    return f"{name} must be positive"


def shortfall(order, amount):
    return f"m{order} is about {written(rounded(amount, 3, ROUND_UP), 3)} too small" if amount else "is 0"


def counted(n):
    return f"{n} point{'s' if n > 1 else ''}"


def check_refusal(moments, positive):
    """Returns the order of the moment that's refused, if any."""
    ran = run(moments, *(["--positive"] if positive else []))
    failure = first_failure(moments, positive)
    if failure is None:
        assert ran.returncode == 0
        assert not positive or all(Fraction(row[2]) > 0 for row in tables(ran.stdout)[0])
        return None

    order, amount = failure
    assert (ran.returncode, ran.stdout) == (1, "")
    assert ran.stderr == (
        f"quadrature: the moments support only {order // 2} of {counted(len(moments) // 2)}: "
        f"{condition(order)}, but {shortfall(order, amount)}\n"
    )
    return order


def check_each_refusal():
    """Lowers each of the exponential distribution's moments to its bound, and then past it."""
    exponential = [Fraction(math.factorial(order), 3) for order in range(10)]
    for order in range(10):
        emptied = exponential[:order] + [Fraction(0)] + exponential[order + 1 :]
        _, bound = first_failure(emptied, True)
        for below in [0, Fraction(1, 7)]:
            emptied[order] = bound - below
            assert check_refusal(emptied, True) == order
            assert (check_refusal(emptied, False) == order) == (order % 2 == 0)

        # A hair above the bound is enough, if no later moment is used.
        if order % 2 == 1:
            assert check_refusal(exponential[:order] + [bound + Fraction(1, 10**60)], True) is None


def random_moments(generator):
    """Returns moments of more atoms than points, so that the points are mostly irrational."""
    n = generator.randint(1, 6)
    center = generator.choice([0, 0, 1, -1000])
    scale = Fraction(10) ** generator.randint(-9, 9)
    atoms = [
        (
            (center + Fraction(generator.randint(-999, 999), 7 ** generator.randint(1, 6))) * scale,
            Fraction(generator.randint(1, 99), 13 ** generator.randint(1, 9)),
        )
        for _ in range(n + 3)
    ]
    moments = [sum(weight * point**order for point, weight in atoms) for order in range(2 * n)]

    # Measured moments are rounded, which often leaves some that no distribution has.
    kept = generator.choice([None, 4, 12, 40])
    return [rounded(moment, kept) for moment in moments] if kept else moments


def awkward_number(generator):
    """Returns a number that's at a tie or a power of ten, or a hair from one."""
    start = generator.choice([1, 95, 995, 105, 125, -95, -1]) * Fraction(10) ** generator.randint(-6, 2)
    return start + generator.choice([0, 0, 1, -1]) * Fraction(1, 10 ** generator.randint(7, 40))


def check_awkward_atoms(generator):
    """The rule for n atoms is those atoms. Returns true if the points needed more digits."""
    points = sorted({awkward_number(generator) for _ in range(generator.randint(1, 7))})
    weights = [abs(awkward_number(generator)) for _ in points]
    moments = [sum(w * x**order for x, w in zip(points, weights)) for order in range(2 * len(points))]
    digits = generator.choice([1, 2, 3, 15])
    rows, point_digits = expected_rows(points, [rounded(w, digits) for w in weights], digits)
    ran = run(moments, f"--digits={digits}")
    notice = f"quadrature: two points would print alike, so the points have {point_digits} digits\n"
    assert (ran.returncode, ran.stderr) == (0, notice if point_digits > digits else "")
    assert tables(ran.stdout)[0] == rows
    return point_digits > digits


def possible_sets(words, precision, generator):
    """Returns every set that has each moment at an end, and some that are in between.

    The model doesn't know which of them are the extremes.
    """
    ends = []
    for word in words:
        slack = 0 if "/" in word else 5 * Fraction(10) ** (Decimal(word).adjusted() - precision)
        ends.append((Fraction(word) - slack, Fraction(word) + slack))
    inside = [
        [low + (high - low) * Fraction(generator.randint(0, 16), 16) for low, high in ends] for _ in range(4)
    ]
    return [list(corner) for corner in itertools.product(*map(set, ends))] + inside


def roots_above(polynomial, x):
    """Descartes' rule of signs is exact when all the roots are real."""
    shifted = [
        sum(math.comb(k, j) * polynomial[k] * x ** (k - j) for k in range(j, len(polynomial)))
        for j in range(len(polynomial))
    ]
    signs = [coefficient > 0 for coefficient in shifted if coefficient]
    return sum(a != b for a, b in zip(signs, signs[1:]))


def root_versus(polynomial, rank, x):
    """Returns -1, 0 or 1, as the root of this rank is below, at or above x."""
    not_above = len(polynomial) - 1 - roots_above(polynomial, x)
    return 1 if rank >= not_above else 0 if rank == not_above - 1 and value(polynomial, x) == 0 else -1


def check_range(cells, rank, polynomials, digits):
    """Every set's point is in the range, and some set's is outside any narrower one."""
    least, most = map(Fraction, cells)
    assert cells == [written(least, digits), written(most, digits)]
    context = Context(prec=digits)
    above_least = Fraction(context.next_plus(Decimal(cells[0])))
    below_most = Fraction(context.next_minus(Decimal(cells[1])))
    assert all(root_versus(p, rank, least) >= 0 >= root_versus(p, rank, most) for p in polynomials)
    assert any(root_versus(p, rank, above_least) < 0 for p in polynomials)
    assert any(root_versus(p, rank, below_most) > 0 for p in polynomials)


def short_decimals(words, precision):
    """Names the decimals that have too few digits. A Decimal keeps just the digits that count."""
    return " ".join(
        f"m{order}"
        for order, word in enumerate(words)
        if "/" not in word and len(Decimal(word).as_tuple().digits) < precision
    )


def check_rounded_count(words, n, precision, digits, within, generator):
    """Checks a run with --points. Returns it, and its refusal if it has one."""
    options = [f"--points={n}", f"--digits={digits}"]
    ran = run(words, *options, f"--rounded={precision}")
    sets = possible_sets(words[: 2 * n], precision, generator)
    failures = [failure[0] for moments in sets if (failure := first_failure(moments, True))]
    if failures:
        order = min(failures)
        as_written = first_failure([Fraction(word) for word in words[: order + 1]], True)
        reason = shortfall(*as_written) if as_written else "rounding leaves that in doubt"
        refusal = f"the moments support only {order // 2} of {counted(n)}: {condition(order)}, but {reason}"
    else:
        exact = run(words, *options, "--positive")
        short = short_decimals(words[: 2 * n], precision)
        note = (
            f"quadrature: written with fewer than {precision} digits: {short} "
            "(the ranges take the missing digits to be zeros)\n"
        )
        assert (ran.returncode, ran.stderr) == (0, exact.stderr + (note if short else ""))
        rows, error_rows = tables(ran.stdout)
        assert [[row[:4] for row in rows], error_rows] == tables(exact.stdout)
        point_digits = int(exact.stderr.split()[-2]) if exact.stderr else digits
        polynomials = [solve_hankel(moments, n) for moments in sets]
        refusal = None
        for rank, (point, _, _, _, least, most) in enumerate(rows):
            check_range([least, most], rank, polynomials, point_digits)
            share = max(abs(Fraction(end) / Fraction(point) - 1) for end in [least, most])
            if within and not refusal and 100 * share > Fraction(within):
                refusal = f"point {rank + 1} of {n} isn't within {within}%: it may be from {least} to {most}"
                refusal += f" (taking the missing digits of {short} to be zeros)" if short else ""

    limited = run(words, *options, f"--rounded={precision}", f"--within={within}") if within else ran
    expected = (1, "", f"quadrature: {refusal}\n") if refusal else (0, ran.stdout, ran.stderr)
    assert (limited.returncode, limited.stdout, limited.stderr) == expected
    return ran, refusal


def check_rounded(generator):
    """Checks each count of points, and then the count that's chosen. Returns the refusals."""
    most = generator.randint(1, 4)
    center = generator.choice([0, 0, 10, 100, 1000])
    scale = Fraction(10) ** generator.randint(-6, 2)
    atoms = [
        ((center + Fraction(generator.randint(1, 99), 3)) * scale, Fraction(generator.randint(1, 99), 7))
        for _ in range(most + generator.randint(0, 2))
    ]
    precision = generator.choice([1, 2, 3, 5, 7, 10, 14, 20])
    words = []
    for order in range(2 * most + generator.randint(0, 1)):
        moment = sum(weight * point**order for point, weight in atoms)
        kept = max(precision + generator.choice([0, 0, 0, -1, 4]), 1)
        is_exact = generator.random() < 0.25
        words.append(f"{moment.numerator}/{moment.denominator}" if is_exact else written(rounded(moment, kept), kept))

    digits = generator.choice([1, 2, 3, 6, 15])
    within = generator.choice([None, None, "0.01", "1.0", "5", "10", "25"])
    runs = {n: check_rounded_count(words, n, precision, digits, within, generator) for n in range(1, most + 1)}
    n = max((n for n in runs if not runs[n][1]), default=0)
    if n == 0:
        expected = (1, "", f"quadrature: {runs[1][1]}\n")
    else:
        note = f"quadrature: using {counted(n)}, since {runs[n + 1][1]}\n" if n < most else ""
        expected = (0, runs[n][0].stdout, note + runs[n][0].stderr)
    limit = [f"--within={within}"] if within else []
    ran = run(words, f"--digits={digits}", f"--rounded={precision}", *limit)
    assert (ran.returncode, ran.stdout, ran.stderr) == expected
    return [refusal or "" for _, refusal in runs.values()]


def main():
    assert check([Fraction(1, order + 1) for order in range(24)], 40)
    assert check([Fraction(math.factorial(order)) for order in range(24)], 25)
    assert check([Fraction(2) ** (order * order) for order in range(16)], 15)

    check_each_refusal()

    generator = random.Random(1)
    cases = 80
    rules = 0
    for case in range(cases):
        print("case", case)
        moments = random_moments(generator)
        rules += check(moments, generator.choice([1, 2, 6, 15, 30]))
        check_refusal(moments, False)
        check_refusal(moments, True)
    assert cases / 2 < rules < cases, "the cases should have both rules and refusals"

    crowded = sum(check_awkward_atoms(generator) for _ in range(300))
    assert 10 < crowded < 290, "the cases should have both crowded and separate points"

    refusals = [check_rounded(generator) for _ in range(120)]
    for kind in ["in doubt", "too small", "isn't within", "missing digits"]:
        assert any(kind in refusal for counts in refusals for refusal in counts), kind
    assert any(counts[0] and not counts[-1] for counts in refusals), "some should skip a refused count"


main()

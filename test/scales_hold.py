#!/usr/bin/env python3
"""Compares whole reports under --scale with an exact model, and short lists with those reports.

The model tries every way to say which stroke lies on which. Each is a set of inequalities in the
factor and the shift, and eliminating the shift leaves the factors at which it can be done.
"""
import math
import random
import re
import sys
from collections import Counter
from decimal import Decimal
from fractions import Fraction

from exact import cross, is_on, labeled, lacking, lists_to_add, moved, movement_in, toward
from program import register_of, run_program, written

LIMIT = 1000
RELATIONS = ["is identical to", "contains", "is contained in", "is close to"]
ORIENTATIONS = [(is_mirrored, turns) for is_mirrored in (False, True) for turns in range(4)]
ROUNDS = int(sys.argv[1]) if len(sys.argv) > 1 else 100
rng = random.Random(ROUNDS)

# The random marks have to reach each of these cases, or the checks could pass without trying one.
# A report gives a brand at its own size, scaled, or scaled by a very fine fraction. A short list
# makes a decimal of a fraction, or keeps it.
CASES = {"own size", "scaled", "fine", "made a decimal", "kept a fraction"}
seen = Counter()


def rank(design_lacks, brand_lacks):
    return (2 * (design_lacks > 0) + (brand_lacks > 0), design_lacks + brand_lacks)


def conditions(moving, fixed, sign):
    """Rows (a, b, c, d) that mean a x + b y + c factor + d >= 0, for a shift of x,y.

    With a sign of 1 the moving stroke lies on the fixed one, and with -1 it's the other way round.
    """
    run, rise = toward(*fixed)
    directions = [(rise, -run, 0), (-rise, run, 0), (run, rise, 0), (-run, -rise, 1)]
    return {
        tuple(sign * term for term in (a, b, cross((b, -a), moving[end]), cross((-b, a), fixed[end])))
        for a, b, end in directions
    }


def nearest_factor(rows, largest):
    for _ in "xy":
        rows = {row[1:] for row in rows if row[0] == 0} | {
            tuple(p * -below[0] + q * above[0] for p, q in zip(above[1:], below[1:]))
            for above in rows if above[0] > 0
            for below in rows if below[0] < 0
        }
        rows = {tuple(term // (math.gcd(*row) or 1) for term in row) for row in rows}
    low = max([1 / largest] + [Fraction(-d, c) for c, d in rows if c > 0])
    high = min([largest] + [Fraction(-d, c) for c, d in rows if c < 0])
    if low <= high and all(c != 0 or d >= 0 for c, d in rows):
        return min(max(low, Fraction(1)), high)


def fits(choices, largest, rows=frozenset(), factor=Fraction(1), lacks=()):
    if not choices:
        yield rank(lacks.count(1), lacks.count(-1)), max(factor, 1 / factor), -factor
        return
    (sign, pairs), *rest = choices
    yield from fits(rest, largest, rows, factor, lacks + (sign,))
    for moving, fixed in pairs:
        if cross(toward(*moving), toward(*fixed)) == 0:
            more = rows | conditions(moving, fixed, sign)
            if nearest := nearest_factor(more, largest):
                yield from fits(rest, largest, more, nearest, lacks)


def best_fit(design, brand, largest):
    found = []
    for orientation in ORIENTATIONS:
        turned = moved(brand, orientation=orientation)
        choices = [(1, [(moving, fixed) for fixed in design]) for moving in turned]
        choices += [(-1, [(moving, fixed) for moving in turned]) for fixed in design]
        found.append((min(fits(choices, largest)), orientation))
    (best_rank, _, negated_factor), orientation = min(found)
    return best_rank, -negated_factor, orientation


def entries_in(report):
    """Each brand's entry by its line number, in the report's order."""
    found = re.findall(r"(The design .*?line (\d+).*?)(?=The design|NOT CLEAR)", report.stdout, re.S)
    entries = {int(line): entry for entry, line in found}
    assert len(entries) == len(found) and report.returncode == bool(entries), report
    return entries


def check_entry(entry, line, design, brand, fit):
    (kind, apart), factor, orientation = fit
    scaling = f" scaled by {factor}" if factor != 1 else ""
    distance = f", {apart} stroke{'s' * (apart > 1)} apart" if apart else ""
    assert entry.startswith(f"The design {RELATIONS[kind]} B (line {line}){scaling}{distance}\n")

    printed_factor, printed_orientation, shift = movement_in(entry)
    assert printed_factor == factor
    if factor != 1:
        assert labeled(entry, "Movement of the brand").startswith(f"scale by {factor} about 0,0")
        assert printed_orientation == orientation
    laid = moved(brand, factor, printed_orientation, shift)
    missing = {"design": lacking(design, laid), "moved brand": lacking(laid, design)}
    assert rank(*map(len, missing.values())) == (kind, apart)
    for mark, strokes in missing.items():
        assert lists_to_add(entry, mark, strokes)


def check_report(entries, plain, design, brands, near, largest):
    """Compares the entries under --scale with the model, and with the plain ones without it."""
    def is_clash(fit):
        return fit[0][0] < 3 or fit[0][1] <= near

    best = {line: best_fit(design, brand, largest) for line, brand in enumerate(brands, 1)}
    try:
        clashing = [line for line in best if is_clash(best[line])]
        assert list(entries) == sorted(clashing, key=lambda line: best[line][0])
        for line, entry in entries.items():
            check_entry(entry, line, design, brands[line - 1], best[line])
            if best[line][1] == 1:
                assert entry == plain[line]
            else:
                verdict = "also clashes" if line in plain else "no clash"
                assert entry.splitlines()[1] == f"  At its own size: {verdict}"
    except AssertionError:
        print(written(design), *map(written, brands), near, largest, best, *entries.values(), sep="\n")
        raise
    for line in entries:
        factor = best[line][1]
        seen["own size" if factor == 1 else "fine" if factor.denominator > 10_000 else "scaled"] += 1


def in_decimals(fraction):
    value = Fraction(fraction[0])
    if round(value, 2) != value:
        seen["kept a fraction"] += 1
        return fraction[0]
    seen["made a decimal"] += 1
    return str(Decimal(value.numerator) / value.denominator)


def shortened(entry):
    line = f"{entry.splitlines()[0]}. Movement: {labeled(entry, 'Movement of the brand')}\n"
    return re.sub(r"-?\d+/\d+", in_decimals, line)


def check_short_list(brief, full):
    """It has a line for each of the full report's entries, and the same last line and exit code."""
    lines = [shortened(entry) for entry in entries_in(full).values()]
    lines += full.stdout.splitlines(keepends=True)[-1:]
    assert (brief.returncode, brief.stdout) == (full.returncode, "".join(lines)), (full, brief)


def check(design, brands, near, largest):
    register = register_of(("B", brand) for brand in brands)

    def run(*options):
        return run_program(register, design, f"--near={near}", *options)

    scaled, plain = run(f"--scale={largest}"), run()
    check_report(entries_in(scaled), entries_in(plain), design, brands, near, largest)
    check_short_list(run(f"--scale={largest}", "--brief"), scaled)
    check_short_list(run("--brief"), plain)


def unjoined(strokes):
    """Leaves out each stroke that's a point, or that would be joined to an earlier one."""
    def joins(a, b):
        touches = any(is_on(end, b) for end in a) or any(is_on(end, a) for end in b)
        return touches and cross(toward(*a), toward(*b)) == 0

    kept = []
    for stroke in map(sorted, strokes):
        if stroke[0] != stroke[1] and not any(joins(stroke, other) for other in kept):
            kept.append(stroke)
    return kept


def random_point(size):
    return (rng.randint(-size, size), rng.randint(-size, size))


def small_marks():
    """A design and brands with few slopes. Some share a part, at different sizes."""
    slopes = rng.sample([(1, 0), (0, 1), (1, 1), (1, -1), (1, 2), (-2, 1)], rng.randint(1, 4))

    def strokes(count):
        for _ in range(count):
            (x, y), (run, rise), length = random_point(3), rng.choice(slopes), rng.randint(1, 6)
            yield [(x, y), (x + run * length, y + rise * length)]

    common = list(strokes(rng.randint(1, 3)))

    def mark():
        part = moved(common, rng.randint(1, 4), rng.choice(ORIENTATIONS), random_point(3))
        return unjoined(rng.choice([part, list(strokes(2))]) + list(strokes(rng.randint(0, 1))))

    return mark(), [mark() for _ in range(8)]


def large_marks():
    """Three long strokes that cross between grid points, and a triangle that has their slopes."""
    while True:
        corners = [random_point(LIMIT // 2) for _ in range(3)]
        sides = [[corners[at - 1], corners[at]] for at in range(3)]
        lines = []
        for start, end in sides:
            run, rise = toward(start, end)
            x, y = toward(random_point(150), (start[0] + run // 2, start[1] + rise // 2))
            lines.append([(x - run, y - rise), (x + run, y + rise)])
        triangle = moved(sides, 1, rng.choice(ORIENTATIONS), random_point(LIMIT // 2))
        marks = rng.sample([unjoined(lines), unjoined(triangle)], 2)
        if all(abs(n) <= LIMIT for line in lines for end in line for n in end):
            return marks[0], marks[1:]


for make_marks in [small_marks, large_marks] * ROUNDS:
    largest = Fraction(rng.choice(["100/99", "5/4", "3/2", "2", "3", "10"]))
    check(*make_marks(), rng.choice([0, 2, 3, 8]), largest)
print(seen)
assert set(seen) == CASES, f"never reached: {CASES - set(seen)}"

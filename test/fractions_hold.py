#!/usr/bin/env python3
"""Hides a V where two strokes cross, and checks the printed movement in Python's exact fractions.

The largest marks reach the edge of the grid, where a shift's numerator needs more than 64 bits.
"""
import random
from fractions import Fraction

from exact import cross, lacking, lists_to_add, moved, movement_in
from program import register_of, run_program

GRID_LIMIT = 100_000_000
rng = random.Random(1)


def in_a_corner(strokes):
    def to_an_edge(values):
        return rng.choice([GRID_LIMIT - max(values), -GRID_LIMIT - min(values)])

    shift = [to_an_edge([end[axis] for stroke in strokes for end in stroke]) for axis in (0, 1)]
    return moved(strokes, shift=shift)


def x_and_v(size):
    """Two strokes that cross, and a V whose arms are half of each, so that it fits on them."""
    while True:
        a, b, start = [(rng.randint(-size, size), rng.randint(-size, size)) for _ in range(3)]
        if cross(a, b) == 0:
            continue
        if all(0 <= Fraction(cross(start, arm), cross(a, b)) <= 1 for arm in (a, b)):
            end = (start[0] + 2 * b[0], start[1] + 2 * b[1])
            crossed = [[(0, 0), (2 * a[0], 2 * a[1])], [start, end]]
            return in_a_corner(crossed), in_a_corner([[(0, 0), a], [(0, 0), b]])


def compare(design, brand):
    """Returns the report, and the brand as the report moves it."""
    result = run_program(register_of([("Brand", brand)]), design, "--near", "0")
    assert result.returncode == 1, (design, brand, result)
    factor, orientation, shift = movement_in(result.stdout)
    assert factor == 1, result.stdout
    return result.stdout, moved(brand, factor, orientation, shift)


for size in [5, 10_000, GRID_LIMIT // 2] * 50:
    x_mark, v_mark = x_and_v(size)
    report, laid = compare(x_mark, v_mark)
    assert report.startswith("The design contains") and not lacking(x_mark, laid), report

    report, laid = compare(v_mark, [sorted((y, x) for x, y in stroke) for stroke in x_mark])
    assert report.startswith("The design is contained in") and not lacking(laid, v_mark), report
    assert lists_to_add(report, "design", laid), report

#!/usr/bin/env python3
"""Hides a V where two strokes cross, and checks the printed movement in Python's exact fractions.

The largest marks reach the edge of the grid, where a shift's numerator needs more than 64 bits.
"""
import random
import re
from fractions import Fraction

from program import register_of, run_program, written

GRID_LIMIT = 100_000_000
rng = random.Random(1)


def cross(a, b):
    return a[0] * b[1] - a[1] * b[0]


def minus(a, b):
    return (a[0] - b[0], a[1] - b[1])


def is_on(point, stroke):
    start, end = sorted(stroke)
    return cross(minus(end, start), minus(point, start)) == 0 and start <= point <= end


def contains(mark, other):
    return all(any(all(is_on(end, own) for end in stroke) for own in mark) for stroke in other)


def follow(movement, point):
    x, y = point
    if "mirror" in movement:
        x = -x
    if turn := re.search(r"turn (\d+)", movement):
        for _ in range(int(turn[1]) // 90):
            x, y = -y, x
    if shift := re.search(r"shift by (.+),(.+)", movement):
        x, y = x + Fraction(shift[1]), y + Fraction(shift[2])
    return (x, y)


def in_a_corner(strokes):
    def to_an_edge(values):
        return rng.choice([max(values) - GRID_LIMIT, min(values) + GRID_LIMIT])

    offset = [to_an_edge([end[axis] for stroke in strokes for end in stroke]) for axis in (0, 1)]
    return [sorted(minus(end, offset) for end in stroke) for stroke in strokes]


def x_and_v(size):
    """Two strokes that cross, and a V whose arms are half of each, so that it fits on them."""
    while True:
        a, b, start = [(rng.randint(-size, size), rng.randint(-size, size)) for _ in range(3)]
        if cross(a, b) == 0:
            continue
        if all(0 <= Fraction(cross(start, arm), cross(a, b)) <= 1 for arm in (a, b)):
            end = (start[0] + 2 * b[0], start[1] + 2 * b[1])
            crossed = [[(0, 0), (2 * a[0], 2 * a[1])], [start, end]]
            return in_a_corner(crossed), in_a_corner([[(0, 0), a], [(0, 0), b]])


def compare(design, brand):
    """Returns the report, and the brand as the report moves it."""
    result = run_program(register_of([("Brand", brand)]), design, "--near", "0")
    assert result.returncode == 1, (design, brand, result)
    movement = re.search("Movement of the brand: (.*)", result.stdout)[1]
    return result.stdout, [sorted(follow(movement, end) for end in stroke) for stroke in brand]


for size in [5, 10_000, GRID_LIMIT // 2] * 50:
    x_mark, v_mark = x_and_v(size)
    report, moved = compare(x_mark, v_mark)
    assert report.startswith("The design contains") and contains(x_mark, moved), report

    report, moved = compare(v_mark, [sorted((y, x) for x, y in stroke) for stroke in x_mark])
    assert report.startswith("The design is contained in") and contains(moved, v_mark), report
    to_add = re.search("Add to the design: (.*)", report)[1]
    assert sorted(to_add.split("; ")) == sorted(written(moved).split("; ")), report

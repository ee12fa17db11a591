#!/usr/bin/env python3
"""Hides a moved brand in large inputs, and checks that the built program finds it."""
import random
import time

from program import register_of, run_program

GRID_LIMIT = 100_000_000
rng = random.Random(1)


def random_mark(count, size):
    """Strokes within `size` of 0,0. They have few slopes, so that there are many shifts to try."""
    strokes = []
    for _ in range(count):
        x, y = rng.randint(-size // 2, size // 2), rng.randint(-size // 2, size // 2)
        dx, dy = rng.choice([(1, 0), (0, 1), (1, 1), (1, -1)])
        length = rng.randint(1, size // 2)
        strokes.append([(x, y), (x + dx * length, y + dy * length)])
    return strokes


def cut_up(strokes):
    """Pieces of a random mark that are one or two squares long, in any order and direction."""
    pieces = []
    for (x, y), (end_x, end_y) in strokes:
        length = max(abs(end_x - x), abs(end_y - y))
        dx, dy = (end_x - x) // length, (end_y - y) // length
        for first in range(length):
            last = min(first + rng.choice([1, 1, 1, 2]), length)
            pieces.append([(x + dx * at, y + dy * at) for at in rng.sample([first, last], 2)])
    rng.shuffle(pieces)
    return pieces


def expect_found(title, design, others, *options):
    hidden = [[(y, x) for x, y in stroke] for stroke in design[:-1]]
    brands = [(f"Brand {number}", mark) for number, mark in enumerate(others)]
    register = register_of(brands + [("Hidden", hidden)])

    started = time.monotonic()
    result = run_program(register, design, *options, timeout=120)
    print(f"{title}: {time.monotonic() - started:.1f} s")
    count = len(others) + 1
    assert result.returncode == 1, result.stderr
    assert f"The design contains Hidden (line {count}), 1 stroke apart" in result.stdout
    assert f"among {count} registered" in result.stdout.splitlines()[-1].replace(",", "")


expect_found("100,000 brands", random_mark(8, 8), [random_mark(6, 8) for _ in range(100_000)])
expect_found("100 strokes", random_mark(100, 100), [random_mark(100, 100)])
expect_found("the whole grid", random_mark(100, GRID_LIMIT), [random_mark(100, GRID_LIMIT)])
expect_found("100,000 pieces", [[(x, 0), (x + 1, 0)] for x in range(100_000)], [])

pieces = [[(x, 0), (x + 1, 0)] for x in range(500_000)]
expect_found("500,000 pieces, every other one first", pieces[::2] + pieces[1::2], [])

*body, extra = random_mark(9, 400_000)
expect_found("a mark in shuffled pieces", cut_up(body) + [extra], [])

bars = [[[(x, 0), (x, 1)]] for x in range(100_000)]
expect_found("a short list of 100,000 clashes", random_mark(8, 8), bars, "--brief")

"""Geometry in Python's exact fractions, for the scripts that check a report against a model.

A mark is a list of strokes, and a stroke is its two ends. This shares no code with the program.
"""
import re
from fractions import Fraction

from program import written

# An orientation is whether to mirror, and then how many quarter turns to make.
UPRIGHT = (False, 0)

MOVEMENT = re.compile(
    r"(?:, then scale by (?P<factor>\S+) about 0,0)?"
    r"(?P<mirror>, then mirror x to -x)?"
    r"(?:, then turn (?P<degrees>90|180|270) degrees anticlockwise about 0,0)?"
    r"(?:, then shift by (?P<x>\S+),(?P<y>\S+))?"
)


def cross(a, b):
    return a[0] * b[1] - a[1] * b[0]


def toward(start, end):
    return (end[0] - start[0], end[1] - start[1])


def is_on(point, stroke):
    start, end = sorted(stroke)
    return cross(toward(start, end), toward(start, point)) == 0 and start <= point <= end


def lacking(mark, strokes):
    """Those of the strokes that the mark lacks, in whole or in part."""
    def is_covered(stroke):
        return any(all(is_on(end, own) for end in stroke) for own in mark)

    return [stroke for stroke in strokes if not is_covered(stroke)]


def moved(mark, factor=1, orientation=UPRIGHT, shift=(0, 0)):
    """Each stroke's ends come out in order, as a report lists them."""
    is_mirrored, turns = orientation

    def move(x, y):
        x, y = factor * (-x if is_mirrored else x), factor * y
        for _ in range(turns):
            x, y = -y, x
        return (x + shift[0], y + shift[1])

    return [sorted(move(*end) for end in stroke) for stroke in mark]


def labeled(entry, label):
    """What follows the label in a report's entry, or nothing if no line has it."""
    return "".join(re.findall(f"  {label}: (.*)", entry))


def movement_in(entry):
    """The factor, the orientation and the shift that a report's entry gives."""
    text = labeled(entry, "Movement of the brand")
    steps = MOVEMENT.fullmatch("" if text == "none" else f", then {text}")
    assert steps, entry
    orientation = (bool(steps["mirror"]), int(steps["degrees"] or 0) // 90)
    shift = (Fraction(steps["x"] or 0), Fraction(steps["y"] or 0))
    return Fraction(steps["factor"] or 1), orientation, shift


def lists_to_add(entry, mark_name, strokes):
    """Whether the entry says to add just these strokes to that mark, in any order."""
    listed = labeled(entry, f"Add to the {mark_name}")
    return sorted(listed.split("; ")) == sorted(written(strokes).split("; "))

#!/usr/bin/env python3
"""Times --scale 2 for a two-letter design against 5,000 brands, and finds the copies among them."""
import random
import time

from program import register_of, run_program

# Square letters are the slowest kind, since so many of their strokes are parallel.
LETTERS = {
    "A": "0,0 0,4 3,4 3,0; 0,2 3,2",
    "B": "0,2 3,2 3,0 0,0 0,4 2,4 2,2",
    "E": "3,0 0,0 0,4 3,4; 0,2 2,2",
    "G": "3,4 0,4 0,0 3,0 3,2 2,2",
    "H": "0,0 0,4; 3,0 3,4; 0,2 3,2",
    "K": "0,0 0,4; 2,4 0,2 2,0",
    "M": "0,0 0,4 2,2 4,4 4,0",
    "R": "0,0 0,4 3,4 3,2 0,2; 1,2 3,0",
    "S": "0,0 3,0 3,2 0,2 0,4 3,4",
    "T": "0,4 4,4; 2,0 2,4",
    "8": "0,0 0,4 3,4 3,0 0,0; 0,2 3,2",
}
rng = random.Random(1)


def spelled(word, size):
    def placed(point, place):
        x, y = map(int, point.split(","))
        return ((x + 5 * place) * size, y * size)

    return [
        [placed(point, place) for point in path.split()]
        for place, letter in enumerate(word)
        for path in LETTERS[letter].split(";")
    ]


words = ["".join(rng.choices(list(LETTERS), k=rng.randint(1, 3))) for _ in range(4_998)]
copies = [("Small", spelled("SB", 1)), ("Large", spelled("SB", 3))]
register = register_of(copies + [(word, spelled(word, rng.randint(1, 4))) for word in words])

started = time.monotonic()
result = run_program(register, spelled("SB", 2), "--scale", "2")
print(f"5,000 brands: {time.monotonic() - started:.1f} s")
assert result.returncode == 1, result.stderr
assert "The design is identical to Small (line 1) scaled by 2\n" in result.stdout
assert "The design is identical to Large (line 2) scaled by 2/3\n" in result.stdout
assert result.stdout.endswith(" among 5,000 registered brands, at scales 1/2 to 2\n")

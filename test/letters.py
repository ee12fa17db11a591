#!/usr/bin/env python3
"""Times --scale 2 for a two-letter design against 5,000 brands, and finds the copies among them."""
import os
import random
import subprocess
import time

# Square letters are the slowest kind, since so many of their strokes are parallel.
LETTERS = {
    "A": "0,0 0,4 3,4 3,0; 0,2 3,2",
    "B": "0,2 3,2 3,0 0,0 0,4 2,4 2,2",
    "E": "3,0 0,0 0,4 3,4; 0,2 2,2",
    "G": "3,4 0,4 0,0 3,0 3,2 2,2",
    "H": "0,0 0,4; 3,0 3,4; 0,2 3,2",
    "K": "0,0 0,4; 2,4 0,2 2,0",
    "M": "0,0 0,4 2,2 4,4 4,0",
    "R": "0,0 0,4 3,4 3,2 0,2; 1,2 3,0",
    "S": "0,0 3,0 3,2 0,2 0,4 3,4",
    "T": "0,4 4,4; 2,0 2,4",
    "8": "0,0 0,4 3,4 3,0 0,0; 0,2 3,2",
}
rng = random.Random(1)


def written(word, size):
    def placed(point, place):
        x, y = map(int, point.split(","))
        return f"{(x + 5 * place) * size},{y * size}"

    return "; ".join(
        " ".join(placed(point, place) for point in path.split())
        for place, letter in enumerate(word)
        for path in LETTERS[letter].split(";")
    )


words = ["".join(rng.choices(list(LETTERS), k=rng.randint(1, 3))) for _ in range(4_998)]
with open("register", "w") as register:
    print(f"Small: {written('SB', 1)}\nLarge: {written('SB', 3)}", file=register)
    register.writelines(f"{word}: {written(word, rng.randint(1, 4))}\n" for word in words)

started = time.monotonic()
command = [os.environ["PROGRAM"], "register", "-", "--scale", "2"]
run = subprocess.run(command, input=written("SB", 2), capture_output=True, text=True, timeout=60)
print(f"5,000 brands: {time.monotonic() - started:.1f} s")
assert run.returncode == 1, run.stderr
assert "The design is identical to Small (line 1) scaled by 2\n" in run.stdout
assert "The design is identical to Large (line 2) scaled by 2/3\n" in run.stdout
assert run.stdout.endswith(" among 5,000 registered brands, at scales 1/2 to 2\n")

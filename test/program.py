"""How the scripts write marks and start the built program. A mark is a list of lists of points."""
import os
import subprocess
from subprocess import PIPE


def written(mark):
    return "; ".join(" ".join(f"{x},{y}" for x, y in path) for path in mark)


def register_of(brands):
    """The text of a register, given a name and a mark for each line."""
    return "".join(f"{name}: {written(mark)}\n" for name, mark in brands)


def run_program(
    register, design, *options, file_name="register", timeout=60, stdout=PIPE, stderr=PIPE
):
    """Saves the register's text in a file, and runs the program with the design as its input."""
    with open(file_name, "w") as file:
        file.write(register)
    command = [os.environ["PROGRAM"], file_name, "-", *options]
    return subprocess.run(
        command, input=written(design), stdout=stdout, stderr=stderr, text=True, timeout=timeout
    )

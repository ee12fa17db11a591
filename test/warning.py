#!/usr/bin/env python3
"""Checks the warning about commented brands on real streams, and on a large register."""
import os
from subprocess import STDOUT

from program import run_program

BAR = [[(0, 0), (4, 0)]]
COMMENT = "# endBox: 0,0 2,0 2,2 0,2 0,0\n"
WARNING = "1 comment reads as a brand and wasn't checked: line 1\n"

read_end, closed_pipe = os.pipe()
os.close(read_end)
broken_streams = [closed_pipe]
if os.access("/dev/full", os.W_OK):
    broken_streams.append(os.open("/dev/full", os.O_WRONLY))

for brands, exit_code in [("", 0), ("Bar: 0,0 4,0\n", 1)]:
    report = run_program("# end\n" + brands, BAR).stdout

    # The warning comes after the report.
    both = run_program(COMMENT + brands, BAR, stderr=STDOUT)
    assert (both.returncode, both.stdout) == (exit_code, f"{report}brand-clash: register: {WARNING}"), both

    for broken in broken_streams:
        # A warning that can't be written changes nothing.
        unwarned = run_program(COMMENT + brands, BAR, stderr=broken)
        assert (unwarned.returncode, unwarned.stdout) == (exit_code, report), unwarned

        # A report that can't be written is no verdict, so it gets no warning.
        lost = run_program(COMMENT + brands, BAR, stdout=broken)
        assert lost.stderr == run_program("# end\n" + brands, BAR, stdout=broken).stderr, lost

# It names the register as errors do, so an odd name can't add a line.
for name in ["two words", "two\nlines", "red\x1b[31m", "Peña"]:
    prefix, _ = run_program("Bar:", BAR, file_name=name).stderr.split("line 1: ")
    assert run_program(COMMENT, BAR, file_name=name).stderr == prefix + WARNING, name

listed = ", ".join(str(number) for number in range(1, 1_000_001))
expected = f"brand-clash: register: 1,000,000 comments read as brands and weren't checked: lines {listed}\n"
assert run_program(COMMENT * 1_000_000, BAR).stderr == expected

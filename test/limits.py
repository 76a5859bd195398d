#!/usr/bin/env python3
"""Gives the built program, $PROGRAM, input that's beyond each limit.

It exits with 2 and says why, prints nothing on standard output, and makes or changes no file. The
rest of the input is as large as it may be, so a run that had begun would be out of time.
"""
import itertools
from pathlib import Path

from harness import HEADER, expect_refusal

LARGEST_INT = 2**63 - 1
MOST_BIRDS = ["--birds", "10000"]
LONGEST = "44640,270,8,-24\n"
CASES = [
    (MOST_BIRDS, "44639,270,8,-24\n1,270,90.1,-24\n", "wind_speed: must be from 0 to 90 m/s, on line 3"),
    (MOST_BIRDS, "44639,270,8,-24\n1,270,8,-90.1\n", "temperature: must be from -90 to 60 °C, on line 3"),
    (MOST_BIRDS, "44640,270,8,-24\n1,270,8,-24\n", "44,640"),
    (MOST_BIRDS, "1,270,8,-24\n" * 44_641, "44,640"),
    (MOST_BIRDS, f"{LARGEST_INT},270,8,-24\n" * 2 + "3,270,8,-24\n", "44,640"),
    (MOST_BIRDS, '44639,270,8,-24\n1,270,8,"-24\n"\n', "a cell has a line break in it, on line 3"),
    (MOST_BIRDS, f"{LARGEST_INT + 1},270,8,-24\n", "minutes"),
    *[(["--birds", str(birds)], LONGEST, "--birds") for birds in [-1, 0, 10_001, LARGEST_INT, 10**30]],
    *[([*MOST_BIRDS, "--walkers", walkers], LONGEST, "--walkers") for walkers in ["0", "101", "", "1.5", b"\xff"]],
]
OUTPUTS = [[], ["--out", "new", "--table", "old"], ["--out", "old", "--table", "new"]]

Path("old").write_text("from an earlier run")
for (options, rows, complaint), outputs in itertools.product(CASES, OUTPUTS):
    Path("weather").write_text(HEADER + rows)
    expect_refusal(["weather", *options, *outputs], 2, complaint)

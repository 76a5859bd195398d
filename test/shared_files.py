#!/usr/bin/env python3
"""Gives the built program, $PROGRAM, its three files in every way, whether or not they're the same.

The weather is never changed. A run is refused just when two of the files are one, and otherwise
both outputs are whole.

This script is about the ways of giving a file, such as the shell's redirects, and about clashes with
the weather. outputs.py is about the names that --out and --table may have.
"""
import itertools
import os
import tempfile
from pathlib import Path

from harness import HEADER, expect_success, run

WEATHER = f"{HEADER}5,270,12,-30\n".encode()
WEATHER_WAYS = ["{}", "link-{}", "- < {}", "/dev/stdin < {}"]
PICTURE_WAYS = ["-o ./{}", "-o link-{}", ">> {}", "-o /dev/stdout >> {}"]
TABLE_WAYS = ["--table {}", "--table link-{}"]


def check(ways, names, outputs_exist):
    arguments = " ".join(way.format(name) for way, name in zip(ways, names))
    with tempfile.TemporaryDirectory(dir=".") as folder:
        for name in "abc":
            os.symlink(name, Path(folder, f"link-{name}"))
            if outputs_exist:
                Path(folder, name).touch()
        Path(folder, "a").write_bytes(WEATHER)

        exit_code = run(f"-n 7 {arguments}", cwd=folder).returncode
        if Path(folder, "a").read_bytes() != WEATHER:
            return f"{arguments}: the weather was changed"
        if exit_code != (0 if len(set(names)) == 3 else 2):
            return f"{arguments}: it exited with {exit_code}"
        if exit_code == 0 and [Path(folder, name).read_bytes() for name in names[1:]] != [picture, table]:
            return f"{arguments}: an output is wrong"


Path("weather").write_bytes(WEATHER)
picture = expect_success("weather -n 7 --table table").stdout.encode()
table = Path("table").read_bytes()
assert picture.startswith(b"<svg") and table.startswith(b"bird,")

cases = itertools.product(
    itertools.product(WEATHER_WAYS, PICTURE_WAYS, TABLE_WAYS),
    itertools.product("a", "ab", "abc"),
    [False, True],
)
problems = [problem for case in cases if (problem := check(*case))]
assert not problems, "\n".join([f"{len(problems)} cases failed:", *problems])

# The message names the output that's at fault, even when the shell gave one of the files.
for arguments, message in [
    ("- --out weather < weather", "--out would overwrite the weather"),
    ("- --table weather < weather > /dev/null", "--table would overwrite the weather"),
    ("weather >> weather", "standard output would overwrite the weather"),
    ("weather --table both > both", "--table would overwrite the picture"),
]:
    result = run(f"-n 7 {arguments}")
    assert result.returncode == 2 and result.stderr == f"huddle: {message}\n", result
    assert Path("weather").read_bytes() == WEATHER, result

# Nothing is lost when a pipe or a device is shared, or when the picture isn't printed.
assert expect_success("- -n 7 --table /dev/stdout < weather").stdout.encode() == picture + table
expect_success("weather -n 7 --table /dev/null > /dev/null")
expect_success("weather -n 7 -o saved > saved")
assert Path("saved").read_bytes() == picture
expect_success("weather -n 7 -o saved --table /dev/stdout > ticks")
assert Path("ticks").read_bytes() == table

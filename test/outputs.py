#!/usr/bin/env python3
"""Gives the built program, $PROGRAM, outputs that lead to files, folders, pipes and nowhere.

A refusal says why, prints nothing on standard output, and makes or changes nothing. Its input is as
large as it may be, so a run that had begun would be out of time.

This script is about the names that --out and --table may have, including two names of one file.
shared_files.py is about the shell's redirects, and about clashes with the weather.
"""
import itertools
import os
import subprocess
from pathlib import Path

from harness import expect_refusal, expect_success, run

SHORT = "5,270,12,-30\n"
LINKS = {
    "linked": "folder",
    "deep": "folder/inner",
    "to-old": "old",
    "to-new": "new",
    "to-link": "to-new",
    "folder/up": "../new",
    "to-nope": "nope",
    "into-nope": "nope/new",
    "loop": "loop",
}
NEW = ["new", "./new", os.path.abspath("new"), "to-new", "to-link", "linked/up", "folder/../new"]
NEW += ["folder/new", "linked/new", "deep/../new", "deep/new", "new.csv"]
SAVABLE = ["old", "to-old", *NEW]
FOLDERS = [".", "..", "/", "folder", "folder/", "folder/.", "linked", "deep/"]
NOWHERE = ["nope/new", "nope/", "nope/.", "nope/../new", "folder/nope/new", "old/new", "old/"]
NOWHERE += [os.path.abspath("nope/new"), "to-nope/new", "into-nope", "loop/new"]


def refused(arguments, exit_code, words, rows="44640,270,8,-24\n", birds=10_000):
    expect_refusal(["-", "--birds", str(birds), *arguments], exit_code, words, rows)


def saved(arguments):
    return expect_success(["-", "--birds", "7", *arguments], SHORT, timeout=20).stdout


def take(name):
    """Returns what was saved under a name, and puts things back as they were."""
    text = Path(name).read_text()
    Path(name).resolve().unlink()
    Path("old").touch()
    return text


os.makedirs("folder/inner")
Path("old").write_text("from an earlier run")
for name, target in LINKS.items():
    os.symlink(target, name)

for bad, (option, other) in itertools.product(FOLDERS + NOWHERE, [("--out", "--table"), ("--table", "--out")]):
    for rest in [[], [other, "old"], [other, "new"], [other, "/dev/stdout"]]:
        refused([option, bad, *rest], 3, f'"{bad}"')

    # Wrong options and bad weather come first.
    refused([option, bad], 2, "--birds", birds=0)
    refused([option, bad], 2, "wind_speed", rows="5,270,999.9,-30\n")

picture = saved(["--table", "new"])
table = take("new")
assert picture.startswith("<svg") and table.startswith("bird,")

for name in SAVABLE:
    assert saved(["--out", name]) == "" and take(name) == picture, name
    assert saved(["--table", name]) == picture and take(name) == table, name

# Two outputs are refused just when they lead to one file, whether or not it exists yet.
for out, table_file in itertools.product(SAVABLE, repeat=2):
    arguments = ["--out", out, "--table", table_file]
    if os.path.realpath(out) == os.path.realpath(table_file):
        refused(arguments, 2, "huddle: --table would overwrite the picture\n")
    else:
        assert saved(arguments) == "" and (take(out), take(table_file)) == (picture, table), arguments

os.mkfifo("pipe")
with subprocess.Popen(["timeout", "20", "cat", "pipe"], stdout=subprocess.PIPE, text=True) as reader:
    assert saved(["--out", "pipe", "--table", "/dev/stdout"]) == table and reader.stdout.read() == picture
assert saved(["--out", "/dev/fd/1", "--table", "/dev/null"]) == picture

# A full disk only shows while writing.
result = run(["-", "--birds", "7", "--table", "/dev/full"], SHORT, timeout=20)
assert result.returncode == 3 and result.stdout == picture, result

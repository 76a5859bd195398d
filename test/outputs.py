#!/usr/bin/env python3
"""Gives the built program, $PROGRAM, outputs that lead to files, folders, pipes and nowhere.

A refusal says why, prints nothing on standard output, and makes or changes nothing. Its input is as
large as it may be, so a run that had begun would be out of time.
"""
import itertools
import os
import subprocess
from pathlib import Path

HEADER = "minutes,wind_from,wind_speed,temperature\n"
LINKS = {
    "linked": "folder",
    "deep": "folder/inner",
    "to-old": "old",
    "to-new": "new",
    "to-link": "to-new",
    "folder/up": "../new",
    "to-nope": "nope",
    "into-nope": "nope/new",
    "loop": "loop",
}
NEW = ["new", "./new", os.path.abspath("new"), "to-new", "to-link", "linked/up", "folder/../new"]
NEW += ["folder/new", "linked/new", "deep/../new", "deep/new", "new.csv"]
SAVABLE = ["old", "to-old", *NEW]
FOLDERS = [".", "..", "/", "folder", "folder/", "folder/.", "linked", "deep/"]
NOWHERE = ["nope/new", "nope/", "nope/.", "nope/../new", "folder/nope/new", "old/new", "old/"]
NOWHERE += [os.path.abspath("nope/new"), "to-nope/new", "into-nope", "loop/new"]


def run(arguments, rows, birds):
    command = [os.environ["PROGRAM"], "-", "--birds", str(birds), *arguments]
    return subprocess.run(command, input=HEADER + rows, capture_output=True, text=True, timeout=20)


def files():
    return {path: (path.lstat().st_mtime_ns, path.is_file() and path.read_text()) for path in [Path(), *Path().rglob("*")]}


def expect_refusal(arguments, exit_code, words, rows="44640,270,8,-24\n", birds=10_000):
    before = files()
    result = run(arguments, rows, birds)
    assert result.returncode == exit_code and words in result.stderr and result.stdout == "", result
    assert files() == before, result


def saved(arguments):
    result = run(arguments, "5,270,12,-30\n", birds=7)
    assert result.returncode == 0, result
    return result.stdout


def take(name):
    """Returns what was saved under a name, and puts things back as they were."""
    text = Path(name).read_text()
    Path(name).resolve().unlink()
    Path("old").touch()
    return text


os.makedirs("folder/inner")
Path("old").write_text("from an earlier run")
for name, target in LINKS.items():
    os.symlink(target, name)

for bad, (option, other) in itertools.product(FOLDERS + NOWHERE, [("--out", "--table"), ("--table", "--out")]):
    for rest in [[], [other, "old"], [other, "new"], [other, "/dev/stdout"]]:
        expect_refusal([option, bad, *rest], 3, f'"{bad}"')

    # Wrong options and bad weather come first.
    expect_refusal([option, bad], 2, "--birds", birds=0)
    expect_refusal([option, bad], 2, "wind_speed", rows="5,270,999.9,-30\n")

picture = saved(["--table", "new"])
table = take("new")
assert picture.startswith("<svg") and table.startswith("bird,")

for name in SAVABLE:
    assert saved(["--out", name]) == "" and take(name) == picture, name
    assert saved(["--table", name]) == picture and take(name) == table, name

# Two outputs are refused just when they lead to one file, whether or not it exists yet.
for out, table_file in itertools.product(SAVABLE, repeat=2):
    arguments = ["--out", out, "--table", table_file]
    if os.path.realpath(out) == os.path.realpath(table_file):
        expect_refusal(arguments, 2, "huddle: --table would overwrite the picture\n")
    else:
        assert saved(arguments) == "" and (take(out), take(table_file)) == (picture, table), arguments

os.mkfifo("pipe")
with subprocess.Popen(["timeout", "20", "cat", "pipe"], stdout=subprocess.PIPE, text=True) as reader:
    assert saved(["--out", "pipe", "--table", "/dev/stdout"]) == table and reader.stdout.read() == picture
assert saved(["--out", "/dev/fd/1", "--table", "/dev/null"]) == picture

# A full disk only shows while writing.
result = run(["--table", "/dev/full"], "5,270,12,-30\n", birds=7)
assert result.returncode == 3 and result.stdout == picture, result

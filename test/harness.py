"""What the Python scripts share. This has no #! line, so it isn't run as a test."""
import os
import subprocess
from pathlib import Path

HEADER = "minutes,wind_from,wind_speed,temperature\n"


def run(arguments, rows=None, **options):
    """Runs the built program, $PROGRAM, with any rows of weather on its standard input.

    The arguments are a list, or else a string for the shell, which can then redirect files. The
    options are for subprocess.run.
    """
    in_shell = isinstance(arguments, str)
    command = f'"$PROGRAM" {arguments}' if in_shell else [os.environ["PROGRAM"], *arguments]
    weather = b"" if rows is None else (HEADER + rows).encode()
    result = subprocess.run(command, shell=in_shell, input=weather, capture_output=True, **options)

    # Text mode would hide a stray carriage return.
    result.stdout, result.stderr = result.stdout.decode(), result.stderr.decode()
    return result


def expect_success(arguments, rows=None, **options):
    result = run(arguments, rows, **options)
    assert result.returncode == 0, result
    return result


def expect_refusal(arguments, exit_code, words, rows=None):
    """The program soon says why, prints nothing on standard output, and makes or changes nothing."""
    before = files()
    result = run(arguments, rows, timeout=20)
    assert result.returncode == exit_code and words in result.stderr and result.stdout == "", result
    assert files() == before, result


def files():
    """Returns when this folder and everything below it last changed, and what each file holds."""
    paths = [Path(), *Path().rglob("*")]
    return {path: (path.lstat().st_mtime_ns, path.is_file() and path.read_bytes()) for path in paths}

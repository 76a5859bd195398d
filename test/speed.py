#!/usr/bin/env python3
"""Times the built program, $PROGRAM, in awkward weather, against the same run in plain weather.

The first may take at most twice as long. The times are the processor's, so that other work on the
machine counts for little.
"""
import os
import resource
import subprocess


def seconds(options, rows, limit=300):
    before = resource.getrusage(resource.RUSAGE_CHILDREN).ru_utime
    subprocess.run(
        [os.environ["PROGRAM"], "-", *options.split(), "--out", "huddle.svg"],
        input="minutes,wind_from,wind_speed,temperature\n" + "".join("%d,%g,%g,%g\n" % row for row in rows),
        text=True,
        check=True,
        preexec_fn=lambda: resource.setrlimit(resource.RLIMIT_CPU, (limit, limit)),
    )
    return resource.getrusage(resource.RUSAGE_CHILDREN).ru_utime - before


def check(options, awkward, plain):
    allowed = 2 * seconds(options, plain)
    taken = seconds(options, awkward, limit=int(allowed) + 2)
    assert taken <= allowed, f"{options}, {awkward[:3]}: {taken:.1f} seconds, of {allowed:.1f} allowed"


check("--birds 500 --walkers auto", [(4320, 270, 12, -35)], plain=[(4320, 0, 12, -35)])

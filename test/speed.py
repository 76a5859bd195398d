#!/usr/bin/env python3
"""Times the built program, $PROGRAM, in awkward weather, against the same run in plain weather.

The first may take at most twice as long. The times are the processor's, so that other work on the
machine counts for little.
"""
import random
import resource

from harness import expect_success


def timed(options, rows, limit=300):
    """Returns the seconds that a run took, and its summary."""
    before = resource.getrusage(resource.RUSAGE_CHILDREN).ru_utime
    result = expect_success(
        ["-", *options.split(), "--out", "huddle.svg"],
        "".join("%d,%g,%g,%g\n" % row for row in rows),
        preexec_fn=lambda: resource.setrlimit(resource.RLIMIT_CPU, (limit, limit)),
    )
    return resource.getrusage(resource.RUSAGE_CHILDREN).ru_utime - before, result.stderr


def check(options, awkward, plain):
    allowed = 2 * timed(options, plain)[0]
    taken, summary = timed(options, awkward, limit=int(allowed) + 2)
    assert taken <= allowed, f"{options}, {awkward[:3]}: {taken:.1f} seconds, of {allowed:.1f} allowed"
    return summary


def check_still(options, rows):
    gale = [(minutes, wind_from, 12, temperature) for minutes, wind_from, _, temperature in rows]
    return check(options, rows, plain=gale)


check("--birds 500 --walkers auto", [(4320, 270, 12, -35)], plain=[(4320, 0, 12, -35)])

assert "60,480 ticks, 94 walks" in check_still("--birds 1000", [(10080, 270, 0.2, -45)])
assert "17,280 ticks, 94 walks" in check_still("--birds 1000", [(2880, 270, 0.2, -45)])
check_still("--birds 1000", [(60, 250 + 7 * hour % 40, (1 + hour % 3) / 10, -40 - hour % 9) for hour in range(168)])

# Wherever cold birds can find no warmer place, waiting is cheap, even while others walk.
rng = random.Random(1)
for walkers in ["1", "2", "5", "auto"]:
    minutes, swing, prevailing = rng.choice([30, 60, 180]), rng.choice([0, 15, 45]), rng.randrange(360)
    rows = [
        (minutes, (prevailing + rng.randint(-swing, swing)) % 360, rng.uniform(0.01, 0.3), rng.randint(-90, -40))
        for _ in range(2880 // minutes)
    ]
    check_still(f"--birds {rng.randint(300, 600)} --walkers {walkers}", rows)

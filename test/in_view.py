#!/usr/bin/env python3
"""Plays back what the built program, $PROGRAM, draws of the whole sample night.

At every tick, a box around all the birds is inside the scene and clear of the panels. With one walker,
birds are also drawn no narrower than LEAST_WIDTHS. No run takes over a minute, which is the most
that 1,000 birds with `--walkers auto` may take.
"""
import bisect
import re
import xml.etree.ElementTree as xml
from pathlib import Path

from harness import expect_success

NIGHT = Path(__file__).resolve().parent.parent / "weather" / "winter-night.csv"
TICKS = 2880

# For each number of birds, the least width of one on a page of 1,200 by 720. Without these, a
# picture could keep every bird in view by making them all tiny.
LEAST_WIDTHS = {1: 50.24, 19: 45.784, 37: 38.528, 43: 37.152, 60: 35.296, 200: 19.72, 1000: 11.344, 10_000: 3.992}


def numbers(text):
    return [float(number) for number in re.findall(r"-?[\d.]+", text)]


def sides(rect):
    x, y, width, height = (float(rect.get(name)) for name in ["x", "y", "width", "height"])
    return x, y, x + width, y + height


def track(group):
    """Returns a function from a tick to the place of what's in the group."""
    animation = group[0][0]
    seconds = numbers(animation.get("dur"))[0]
    ticks = [round(time * seconds) for time in numbers(animation.get("keyTimes"))]
    places = [complex(*numbers(value)) for value in animation.get("values").split(";")]

    def place(tick):
        at = bisect.bisect(ticks, tick) - 1
        return places[at] + (places[at + 1] - places[at]) * (tick - ticks[at]) / (ticks[at + 1] - ticks[at])

    return place, len(set(places)) > 1


def check(birds, least_width=0, options=()):
    arguments = [NIGHT, "--birds", str(birds), "--speed", "1", *options]
    picture = xml.fromstring(expect_success(arguments, timeout=60).stdout)
    elements = {element.get("id"): element for element in picture.iter()}
    x, y, scale = numbers(elements["view"].get("transform"))
    assert picture.get("viewBox") == "0 0 1200 720" and 100 * scale >= least_width, birds

    panels = [sides(element) for element in picture.iter() if element.get("class") == "panel"]
    assert len(panels) == 3

    # The margin keeps birds out of the rounded corners.
    window = elements["window"][0]
    left, top, right, bottom = sides(window)
    margin = 0.3 * float(window.get("rx"))

    shift, _ = track(elements["view"])
    tracks = [track(elements[f"bird-{bird + 1}"]) for bird in range(birds)]
    walkers = [place for place, moves in tracks if moves]
    others = [place(0) for place, moves in tracks if not moves]
    for tick in range(TICKS + 1):
        places = others + [place(tick) for place in walkers]
        origin = complex(x, y) + shift(tick) * scale
        xs, ys = [place.real for place in places], [place.imag for place in places]
        west, east = origin.real + (min(xs) - 50) * scale, origin.real + (max(xs) + 50) * scale
        north, south = origin.imag + (min(ys) - 55) * scale, origin.imag + (max(ys) + 55) * scale
        assert min(west - left, north - top, right - east, bottom - south) >= margin, (birds, tick)
        for panel in panels:
            assert east <= panel[0] or south <= panel[1] or panel[2] <= west or panel[3] <= north, (birds, tick)


for birds, least_width in LEAST_WIDTHS.items():
    check(birds, least_width)

check(37, options=["--walkers", "100"])
check(1000, options=["--walkers", "auto"])

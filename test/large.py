#!/usr/bin/env python3
"""Runs the built program, $PROGRAM, on the most birds and on the longest record.

Given a number of birds and of hours, and any other options, it runs just that.
"""
import csv
import sys
import xml.etree.ElementTree as xml

from harness import expect_success


def check(birds, hours, options=()):
    rows = [f"60,{(250 + 7 * hour) % 360},{5 + hour % 20},{-20 - hour % 18}\n" for hour in range(hours)]
    expect_success(["-", "--birds", str(birds), "--out", "huddle.svg", "--table", "ticks.csv", *options], "".join(rows))

    with open("ticks.csv") as file:
        table = list(csv.DictReader(file))
    assert len(table) == birds

    elements = {element.get("id"): element for element in xml.parse("huddle.svg").iter()}
    places = {elements[f"bird-{row['bird']}"][0].get("transform") for row in table}
    assert len(places) == birds

    for row in table:
        drawn_outside = int(elements[f"outside-{row['bird']}"].get("width"))
        if "--in-minutes" in options:
            outside = int(row["edge_minutes"]) + int(row["walking_minutes"])
            assert int(row["inside_minutes"]) + outside == hours * 60
            assert abs(drawn_outside - outside * 6) < 6
        else:
            outside = int(row["edge_ticks"]) + int(row["walking_ticks"])
            assert int(row["inside_ticks"]) + outside == hours * 360
            assert drawn_outside == outside


if len(sys.argv) > 1:
    check(birds=int(sys.argv[1]), hours=int(sys.argv[2]), options=sys.argv[3:])
else:
    check(birds=10_000, hours=8)
    check(birds=100, hours=744)
    check(birds=10_000, hours=1, options=["--walkers", "100"])
    check(birds=10_000, hours=1, options=["--in-minutes"])
    check(birds=37, hours=744, options=["--in-minutes"])

#!/bin/sh
# Runs the built program, $PROGRAM, in an empty folder.
set -eu

printf 'minutes,wind_from,wind_speed,temperature\n240,270,12,-30\n240,200,20,-35\n' > night.csv
"$PROGRAM" night.csv --birds 37 --table ticks.csv > huddle.svg 2> summary
grep -q '^37 birds, 2,880 ticks' summary
test "$(awk -F, '$2 + $3 + $4 == 2880' ticks.csv | wc -l)" -eq 37
test "$(tail -n 1 huddle.svg)" = "</svg>"

"$PROGRAM" --help | grep -q usage

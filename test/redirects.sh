#!/bin/sh
# Runs the built program, $PROGRAM, with a file redirected by the shell, which no fake can show.
set -u

printf 'minutes,wind_from,wind_speed,temperature\n5,270,12,-30\n' > night.csv
cp night.csv original.csv
failures=0

expect_refusal() {
    eval "\"\$PROGRAM\" $1" 2> said
    if [ $? -ne 2 ] || [ "$(cat said)" != "huddle: $2" ] || ! cmp -s night.csv original.csv; then
        echo "not refused: $1"
        failures=1
        cp original.csv night.csv
    fi
}

expect_refusal '- -n 7 --out night.csv < night.csv' '--out would overwrite the weather'
expect_refusal '- -n 7 --table night.csv < night.csv > /dev/null' '--table would overwrite the weather'
expect_refusal 'night.csv -n 7 >> night.csv' 'standard output would overwrite the weather'
expect_refusal 'night.csv -n 7 --table both > both' '--table would overwrite the picture'
exit $failures

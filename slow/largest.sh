#!/bin/sh
# Runs the most birds for the longest record, which takes about four minutes. Run `stet build` first.
set -eu

top=$(cd "$(dirname "$0")/.." && pwd)
folder=$(mktemp -d)
trap 'rm -r "$folder"' EXIT
cd "$folder"
PROGRAM="$top/tmp/main" "$top/test/large.py" 10000 744

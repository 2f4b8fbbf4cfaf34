#!/bin/sh
# Runs the benchmark's twenty minutes of audio. The checksum is the one that tests/plain.stet gave.
set -e

folder=$(mktemp -d)
trap 'rm -r "$folder"' EXIT

stet build bench/main.stet -o "$folder/bench"
"$folder/bench" --rounds 1 >"$folder/report"
cat "$folder/report"
grep -qx '50.1 voices on average, 100 at most, checksum 3572330815' "$folder/report"

#!/bin/sh
# Compares the optimized vector code with the plain mixer, both with and without AVX-512.
set -e

folder=$(mktemp -d)
trap 'rm -r "$folder"' EXIT

stet build tests/five_minutes.stet -o "$folder/widest"
stet build tests/five_minutes.stet --no-avx512 -o "$folder/narrower"

# The plain mixer is slow, so the two run side by side.
"$folder/widest" &
widest=$!
status=0
"$folder/narrower" || status=$?
wait "$widest"
exit "$status"

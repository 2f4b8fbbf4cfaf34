#!/bin/sh
# Compares the optimized vector code with the plain mixer, both with and without AVX-512.
set -e

folder=$(mktemp -d)
trap 'rm -r "$folder"' EXIT

stet build tests/five_minutes.stet -o "$folder/widest"
"$folder/widest"

stet build tests/five_minutes.stet --no-avx512 -o "$folder/narrower"
"$folder/narrower"

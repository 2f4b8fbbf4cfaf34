#!/bin/sh
# Checks that the optimized build mixes one long block about as quickly as many short ones.
set -e

folder=$(mktemp -d)
trap 'rm -r "$folder"' EXIT

stet build tests/long_block.stet -o "$folder/long_block"
"$folder/long_block"

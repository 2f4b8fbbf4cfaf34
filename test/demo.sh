#!/bin/sh
# Runs the built demo for its whole five minutes, and reads what it saves with Python's WAV reader.
set -e

folder=$(mktemp -d)
trap 'rm -r "$folder"' EXIT

stet build demo/main.stet -o "$folder/demo"
"$folder/demo" --out "$folder/battle.wav" >"$folder/report"
cat "$folder/report"
grep -Eq '^Mixed 300 s of stereo, with (49|50|51)\.[0-9] voices' "$folder/report"

python3 - "$folder/battle.wav" <<'END'
import array, sys, wave

with wave.open(sys.argv[1]) as file:
    assert file.getparams()[:4] == (2, 2, 48000, 300 * 48000)
    samples = array.array("h", file.readframes(file.getnframes()))

assert len(samples) == 2 * 300 * 48000
assert (min(samples), max(samples)) == (-32768, 32767), "the blasts should reach the limit"
assert not any(samples[:2]) and not any(samples[-2000:]), "it should start and end in silence"
END

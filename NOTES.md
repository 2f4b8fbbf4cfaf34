# Notes

## Open questions
- **Is the sum limited after each sound, or once at the end?** SPEC.md speaks of adding "with saturation" and "in the same order", and order only matters if each addition saturates. So each one does, oldest voice first: 30,000 + 30,000 - 30,000 gives 2,767, and not 30,000.
- **Is starting a sound a change in volume?** It's taken to be one, so a sound glides in from silence. That softens its first 256 frames. A sound that reaches its own end isn't faded, and ends as it was recorded.

## Rules that must always hold
1. I hear exactly what a plain mixer would give, working one sample at a time and adding the sounds in the order that I started them.
2. Volume and position never jump. Every change glides from where it is now, even if I stop a sound early or interrupt a fade.
3. A mix that's too loud holds at the limit, and never wraps around.
4. The size of the blocks that I ask for makes no difference to what I hear.
5. A sound that I stop goes silent on time, and stays stopped.
6. Changing one sound never changes another, even if the one that I named ended long ago.

## Other rules
- A fade and a pan on the same voice are independent. A new one of either replaces only its own kind.
- A stopped voice ignores `set_volume`, but can still be panned. Stopping it again can only bring its end forward.
- A voice that's stopped while it's silent, or before any of it was mixed, ends at once.
- A voice at volume 0 keeps moving through its sound.
- An empty sound ends at once, even as a loop.
- A negative time counts as the shortest glide.
- A glide's speed is rounded up to a whole 65,536th of a level for each frame, so a slow one arrives early: by less than 0.2% for a full fade of a minute at 48 kHz, and by more for a smaller or slower change.
- Full volume beside a speaker is a gain of 32,764 / 32,768, so the loudest samples come out 4 smaller.
- There's no limit on the number of voices, and none is dropped to make room for another.

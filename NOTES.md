# Notes

## Open questions
- **Is the sum limited after each sound, or once at the end?** SPEC.md speaks of adding "with saturation" and "in the same order", and order only matters if each addition saturates. So each one does, oldest voice first: 30,000 + 30,000 - 30,000 gives 2,767, and not 30,000. Four sounds at 30,000 and then two at -30,000 even come out negative. In the demo, about half of the 13,000 samples whose total is too loud end up short of the limit, by as much as 5,800. Adding in 32 bits and limiting once would hold them all, but would fit half as many sums in a vector.
- **Should a sound be faded at its own end?** It isn't, even partway through a stop's fade, so a recording that ends loudly clicks. Fading its last 256 frames would prevent that, but would change every recording's tail.
- **How early may a slow glide arrive?** Its speed is rounded up to a whole 65,536th of a level for each frame. From a volume of 0.1 at 48 kHz, a fade of 10 s is 0.1% early, one of ten minutes is 7% early, and one of an hour is over in 37 minutes. Finer steps would mend that, but wouldn't fit the ramps' 32-bit lanes.

## Rules that must always hold
1. I hear exactly what a plain mixer would give, working one sample at a time and adding the sounds in the order that I started them.
2. Once I've played a sound, its volume and position never jump. Every change glides from its current level, even before its first block, or if I stop it early or interrupt a fade.
3. If adding a sound makes the sum too loud, it holds at the limit, and never wraps around.
4. The size of the blocks that I ask for makes no difference to what I hear.
5. A sound that I stop goes silent on time, and stays stopped.
6. Changing one sound never changes another, even if the one that I named ended long ago or is in another mixer, so long as each mixer has its own tag. An id never changes, or reports on, a sound in a mixer with a different tag.
7. A sound that I play once with no fade-in is heard at my volume from its first sample.

## Other rules
- A fade and a pan on the same voice are independent. A new one of either replaces only its own kind.
- A stopped voice ignores `set_volume`, but can still be panned. Stopping it again can only bring its end forward.
- A voice at volume 0 keeps moving through its sound.
- An empty sound ends at once, even as a loop.
- A negative time counts as zero.
- Full volume beside a speaker is a gain of 32,764 / 32,768, so the loudest samples come out 4 smaller.
- There's no limit on the number of voices, and none is dropped to make room for another.

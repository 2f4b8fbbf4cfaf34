# Notes

## Rules that must always hold
1. At any pitch, and with any pauses, I hear exactly what a plain mixer would give, working one sample at a time and adding the sounds in the order that I started them.
2. Once I've played a sound, its volume and position never jump. Every change glides from its current level, even before its first block, or if I stop it early or interrupt a fade.
3. If adding a sound makes the running sum too loud, it holds at the limit, and never wraps around.
4. The size of the blocks that I ask for makes no difference to what I hear, at any pitch and with any pauses.
5. A sound that I stop goes silent on time, whatever its pitch, and stays stopped.
6. Changing one sound never changes another, even if the one that I named ended long ago or is in another mixer, so long as each mixer has its own tag. An id never changes, or reports on, a sound in a mixer with a different tag.
7. A sound that I play once with no fade-in is heard at my volume from its first sample.
8. A sound never skips, stalls or drifts: each frame moves it on by exactly its speed, and its speed only changes by gliding. The one exception is a *held* sound, which is one that I've paused and that has faded to silence. Its place doesn't move.
9. A sound that I resume carries on from exactly where it was held, fraction included, however long that lasted.
10. Asking for the level that a sound is already heading for never makes it arrive later, whether I set it, stop it or pause it.
11. A sound that I pause by its id stays paused until I resume it by its id, or it ends.

## Other rules
- Changes of volume, position and pitch on the same voice are independent. A new one can only replace its own kind.
- A stopped voice ignores `set_volume`, but its position and pitch can still be changed. Stopping it again can only bring its end forward.
- A voice that's both paused and stopped, in either order, follows whichever fade reaches silence sooner, and ends there. So stopping a held voice ends it at once. Resuming a stopped voice leaves its fade as it is.
- A voice at volume 0 keeps moving through its sound at its speed, unless it's paused. Its pitch keeps gliding either way.
- A glide of speed counts in 65,536ths of a 65,536th, and its step is rounded up. A frame's speed is that count, rounded down to a 65,536th.
- An empty sound ends at once, even as a loop.
- A negative time counts as zero.
- Full volume beside a speaker is a gain of 32,764 / 32,768, so the loudest samples come out 4 smaller.
- There's no limit on the number of voices, and none is dropped to make room for another.

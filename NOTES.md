# Notes

## Rules that must always hold
1. **The plain mixer.** At any pitch, and with any pauses, I hear exactly what a plain mixer would give, working one sample at a time and adding the sounds in the order that I started them. The size of the blocks that I ask for makes no difference to it.
2. **No jumps.** Once I've played a sound, its volume and position never jump. Every change glides from its current level, even before its first block, or if I stop it early or interrupt a fade.
3. **No wrapping.** If adding a sound makes the running sum too loud, it stays at the limit, and never wraps around.
4. **Stops.** A sound that I stop goes silent on time, whatever its pitch, and stays stopped.
5. **Ids.** Changing one sound never changes another, even if the one that I named ended long ago or is in another mixer, so long as each mixer has its own tag. An id never changes, or reports on, a sound in a mixer with a different tag.
6. **Attack.** A sound that I play once with no fade-in is heard at my volume from its first sample.
7. **No skips.** A sound never skips, stalls or drifts from its speed: each frame moves it on by exactly that speed, which only changes by gliding. The one exception is a *held* sound, which is one that I've paused and that has faded to silence. When I resume it, it carries on from exactly where it was held, fraction included, however long that lasted.
8. **Never later.** Asking for the level that a sound is already heading for never makes it arrive later, whether I set it, stop it or pause it.
9. **Pauses by id.** A sound that I pause by its id stays paused until I resume it by its id, or it ends.

## Other rules
- Changes of volume, position and pitch on the same voice are independent. A new one can only replace its own kind, and a stopped voice's position can still be changed.
- A voice at volume 0 keeps moving through its sound at its speed, unless it's paused.
- A glide of speed counts in 65,536ths of a 65,536th, and its *stride*, which is how far it moves in a frame, is rounded up. A frame's speed is that count, rounded down to a 65,536th.
- An empty sound ends at once, even as a loop.
- Full volume beside a speaker is a gain of 32,764 / 32,768, so the loudest samples come out 4 smaller.
- There's no limit on the number of voices, and none is dropped to make room for another.

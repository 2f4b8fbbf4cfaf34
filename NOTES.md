# Notes

## Open questions
- **Is the sum limited after each sound, or once at the end?** SPEC.md speaks of adding "with saturation" and "in the same order", and order only matters if each addition saturates. So each one does, oldest voice first: 30,000 + 30,000 - 30,000 gives 2,767, and not 30,000.
- **Is starting a sound a change in volume?** It's taken to be one, so a sound glides in from silence. That softens its first 256 frames. A sound that reaches its own end isn't faded, and ends as it was recorded.

## Rules that must always hold
1. I hear exactly what a plain mixer would give, working one sample at a time and adding the sounds in the order that I started them.
2. Volume and position never jump. Every change glides from where it is now, even if I stop a sound early or interrupt a fade.
3. A mix that's too loud holds at the limit, and never wraps around.
4. The size of the blocks that I ask for makes no difference to what I hear.
5. A sound that I stop goes silent on time, and stays stopped.
6. Changing one sound never changes another, even if the one that I named ended long ago.

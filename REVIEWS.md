# Reviews

## 2027-01-06, at a681a18
**I found no bug.**

### What I tried
I added the package to a new project, and called it from there.

- 1,000 random scripts, with 15 million frames in all, against a mixer that I wrote in Python. They made every call, on up to about 520 voices, with empty and one-sample loops, full-scale samples, rates from 1 to 4,294,967,295, the longest and negative times, ended and foreign ids, and blocks of 0 to 32,768 frames. Every sample agreed in the AVX-512, AVX2, `--min` and JavaScript builds.
- A hold of 4.4 billion frames, which resumed at the right place and fraction.
- Up to 280,000 voices, paused and stopped by id in random order. The time grew about in step with their number, to 1.1 s.
- Numbers that are just out of range, NaN, a rate of 0 and a block of odd size. Each panics, as README.md says.
- README.md's example and its four times for slow fades, which are right, and the benchmark.
- The demo at its shortest and longest, and saving through a link, to a missing folder and onto a folder.

### For the owner to decide
These all follow the ticket, README.md or NOTES.md, but could hurt a game. The worst is first. The numbers are left samples at 48,000 frames a second, for 144,000 samples of 20,000 at volume 1 and position -1.

1. **A pause menu ends any sound that's fading out from a stop.** Loop the sound, let it reach its volume, and stop it over 10 s. A second later it's at 17,997. Call `pause_all` and `resume_all`, even with no block between them. It has ended 256 frames later, and the other nine seconds are lost. Should it be held, and finish its fade after the resume? This is the open question in NOTES.md.
2. **A pause menu skips the rest of any other fade.** Loop the sound with a fade-in of 10 s. After a second it's at 2,000. Pause all, mix 1,000 frames and resume all. It's at 19,998 after 256 frames, ten times the level that the player left it at. A slow `set_volume` to 0 likewise comes back silent, from 17,997. The ticket asks for this, but should the fade carry on instead?
3. **`pause_all` can't hurry a slow pause.** Play the sound, pause it over 10 s, and call `pause_all` with no time. A second into the menu it's still at 17,997, and after three it has run out, so a spoken line would be lost. The ticket says that a second pause does nothing. Should the quicker one win, as with two stops?
4. **`resume_all` also wakes a sound that the game had paused before the menu.** Pause the sound, and later pause all and resume all. It's back at 19,998. No call says whether a voice is paused, so a game has to keep track of those itself.
5. **The arm64 code has never been run,** and the SSE code hasn't since pitch was added. The proofs don't cover machine code. I didn't run either.

I also tried the gaps that the owner has already settled, namely mixers with the same tag, the order of the limited sum and early glides, and they're as described. Letting `mix` free a ten-minute recording added under 0.5 ms to that block.

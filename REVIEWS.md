# Reviews

## 2027-01-06, at a681a18
**I found no bug.**

### What I tried
I added the package to a new project, and called it from there.

- 1,000 random scripts, with 15 million frames in all, against a mixer that I wrote in Python. They made every call, on up to about 520 voices, with empty and one-sample loops, full-scale samples, rates from 1 to 4,294,967,295, the longest and negative times, ended and foreign ids, and blocks of 0 to 32,768 frames. Every sample agreed in the AVX-512, AVX2, `--min` and JavaScript builds.
- A hold of 4.4 billion frames, which resumed at the right place and fraction.
- Up to 280,000 voices, paused and stopped by id in random order. The time grew about in step with their number, to 1.1 s.
- Numbers that are just out of range, NaN, a rate of 0 and a block of odd size. Each panics, as README.md says.
- README.md's example and its four times for slow fades, which are right, and the benchmark.
- The demo at its shortest and longest, and saving through a link, to a missing folder and onto a folder.

### For the owner to decide
These all follow the ticket, README.md or NOTES.md, but could hurt a game. The worst is first. The numbers are left samples at 48,000 frames a second, for 144,000 samples of 20,000 at volume 1 and position -1.

1. **A pause menu ends any sound that's fading out from a stop.** Loop the sound, let it reach its volume, and stop it over 10 s. A second later it's at 17,997. Call `pause_all` and `resume_all`, even with no block between them. It has ended 256 frames later, and the other nine seconds are lost. Should it be held, and finish its fade after the resume? This is the open question in NOTES.md.
2. **A pause menu skips the rest of any other fade.** Loop the sound with a fade-in of 10 s. After a second it's at 2,000. Pause all, mix 1,000 frames and resume all. It's at 19,998 after 256 frames, ten times the level that the player left it at. A slow `set_volume` to 0 likewise comes back silent, from 17,997. The ticket asks for this, but should the fade carry on instead?
3. **`pause_all` can't hurry a slow pause.** Play the sound, pause it over 10 s, and call `pause_all` with no time. A second into the menu it's still at 17,997, and after three it has run out, so a spoken line would be lost. The ticket says that a second pause does nothing. Should the quicker one win, as with two stops?
4. **`resume_all` also wakes a sound that the game had paused before the menu.** Pause the sound, and later pause all and resume all. It's back at 19,998. No call says whether a voice is paused, so a game has to keep track of those itself.
5. **The arm64 code has never been run,** and the SSE code hasn't since pitch was added. The proofs don't cover machine code. I didn't run either.

I also tried the gaps that the owner has already settled, namely mixers with the same tag, the order of the limited sum and early glides, and they're as described. Letting `mix` free a ten-minute recording added under 0.5 ms to that block.

## 2027-01-07, at 8680b02
**I found no bug.** I looked where the review above didn't.

### What I tried
- The SSE code, forced with a debugger, which showed that only its versions of the vector functions ran. It agrees with the plain mixer on all nine loads of tests/five_minutes.stet, including pitch and pauses. So do the release and `--dev` builds.
- `stet prove deps` in a project that has added the package, and so lacks its saved proofs. All 307 claims are proved.
- A loop of just over 2³¹ samples, played past its seam at pitches 1 and 7.5. Every left sample after the fade-in was the one that I'd worked out.
- Going back to a copy of a mixer 3,000 times, among glides and pauses, and four mixers sharing one `Sound` in a parallel loop. Each gave the same audio as a plain run.
- A hundred pause menus during one sound, calls that are repeated on every tick, and the smallest volumes.
- The times for fifty voices that are steady, pitched, silent, held, resumed or very fast, in blocks of 1, 16 and 480 frames. The worst took under 6% of a core.
- Saving the demo to `-`, a pipe and a device, which are refused with a message, and bad options. The benchmark prints NaN for `--rounds 0` or `--seconds 0`, which hurts nobody.

The arm64 and Wasm builds compile, but I had no way to run either. They're what's left of item 5 above.

### For the owner to decide
None of these breaks a rule, but each could hurt a game. The worst is first, and the numbers are on the same terms as above.

6. **Loops that were recorded at different rates drift apart.** Loop two one-second recordings together, one made at 22,050 and one at 44,100. They're 10 ms apart after ten minutes, and 60 ms after an hour, so layers of music would lose their beat. Ten minutes recorded at 8,000 end 18 ms early. That follows from rounding a speed to a 65,536th, but README.md's "never drifts" could be read as ruling it out. Should speeds be finer, or should it say to record layers at one rate?
7. **A slow stop undoes a quicker fade to silence.** Play the sound, call `set_volume` with 0 and no time, and at once stop it over 2 s. The muted sound is still at 9,998 a second later. `stop_all` and `pause_all` do the same. The ticket asks for this of a pause. Should the quicker fade win, as with two stops?
8. **A sound can stay dull after its pitch goes back to 1.** Loop the samples 20,000, 0, -20,000 and 0, which is a 12 kHz tone. After 1,000 frames set its pitch to 0.5, as for slow motion, and 1,001 frames later set it to 1. It's left halfway between two samples for good, so its peaks are 9,999 where they were 19,998, and it's 3 dB quieter. A 16 kHz tone loses 6 dB. Such a voice also goes on costing as much as a pitched one, which is seven times as much. Should README.md warn of that?
9. **A fade that's asked for on every tick is very late.** Call `set_volume` with 0 over 1 s, sixty times a second, as a game might while some condition holds. The sound is at 7,294 after a second and 970 after three, and is silent only after about eleven. `set_pan` is alike, but `stop` and `pause` are on time. Should repeating a target leave its glide alone?
10. **A pitched sound that has ended costs time until its block does.** Play 200 sounds of 0.1 s that were recorded at 44,100, and mix five minutes in one block, as for saving a file. That takes 6.6 s, against 2 ms in blocks of 480 frames, and 2,000 sounds take 64 s. A game's usual blocks are too short to notice it.

# Reviews

## 2027-01-08, after wrapping was added
I found no wrong answer, and two broken promises about time. Everything was run from a separate program that adds this package, built with `stet build`. Settings that aren't named are the defaults.

### What I tried
- 26,000 random small layouts, with and without wrapping, with ties, negative zeros and windows longer than the axis. Estimates and groups all matched a plain model, and wrapping refused no settings that were accepted without it.
- Measured rates for 180 mixes of shape, rate, sweeps and quantile: with the memory off, on, and with frames confirmed. They were near or under the chosen one.
- A counter's exact rate, worked out separately, for means from 1e-5 to 100, rates from 1e-9 to 0.01 and 8 to 20,000 training cells. It stayed under the chosen one.
- Multipliers for just over one sweep against those for one, at rates from 5e-324 to 0.999999. They agreed to nine digits.
- Bad readings, `Multiplier.of`, and `claim never panics` in a caller. They work as README.md says.
- Times with and without wrapping, for 18 shapes and 20 backgrounds, and over long runs.

### Bugs
1. **A detector gets 4 to 10 times slower once its cells have read 0 for about 22,000 frames.**
   - Input: `Settings { ..Settings.line(1_000_000, 1e-3), noise: :counts }`. Detect one frame of ones, and then frames of zeros.
   - Right: about the same time for each frame of zeros. README.md says that a million cells take about 0.1 s or less, with any kind of noise.
   - Seen: 0.05 s a frame at first, and 0.21 s from frame 22,200 to the end of my run, 1,200 frames later.
   - It's quicker to see on 10,000 cells. After 20 frames of ones, a frame of zeros takes 0.19 ms at first, and 1.9 ms from frame 25,000 to 30,000. With power and a noise floor of 0.1, it goes from 0.19 to 1.1 ms.
   - A sparse counter gets there in ordinary use. With 10,000 cells, and one count in a random cell in 30% of frames, a frame took 0.22 ms at first and 1.06 ms after 70,000 frames, and was still slowing. This was on an Intel Xeon, and may depend on the processor.
2. **Wrapping can make a ranked frame take nearly three times as long.**
   - Input: `Settings.grid(14, 14, 1e-3)`, with `:ranked(0.75)`, `:power(16.0)` and both axes wrapping. Readings are textbook noise from 16 sweeps, times 4 in odd rows, and times 4 again in odd columns.
   - Right: at most twice as long as without wrapping, as the ticket and NOTES.md require for the default windows. README.md gives 1.8 as the worst measured.
   - Seen: 103 µs a frame against 37, or 2.75 times, and 2.8 in another run. Each is the best of five runs of 300 frames. It's 2.4 times on 16 by 16, about 2.0 on 1024 by 14, and 1.2 on 32 by 64. Gains of 1.2 in place of 4, with 1000 sweeps, also give 2.8.

### For the owner to decide
These follow the written rules, or are gaps that the pages name, but each could hurt a user. The worst are first.
1. **Confirming empty frames while clutter is still being learned can deafen a detector for a long time, at a low rate.** Take a line of 1000 cells at 1e-6, with 1000 sweeps. Cells 25, 75, 125 and so on read 10, and the rest read 1. If every frame is confirmed from the start, the multiplier goes from 1.16 to 2.06 in 100 frames. It's 1.99 after 10,000, when a peak of 1.9 is missed, and still 1.52 after 100,000. It's much the same in textbook noise, where waiting 300 frames before confirming leaves it at 1.16. README.md doesn't say to wait.
2. **A signal that fades in may never be reported.** On a line of 200 at 0.001, after 200 frames of ones, one cell grows by 20% a frame. It passes 1000 in 38 frames, with no alarm in any. At 30% it's reported. Step 2 of README.md reads as if a signal got at least 8 frames.
3. **With narrow margins and the memory off, a smooth crest raises alarms, even where the axis wraps.** On the background of the ticket's case 8, cell 90's rate is 0.18 with 1000 sweeps, and 1 with 10,000, where 0.001 was chosen. The memory cures it. README.md only warns of a slope up to an edge, and rule 11 of NOTES.md has no exception.
4. **A corrected multiplier is too low once the clutter is gone,** as it is after `forget_clutter` or on carrying on from a saved multiplier. After 20,000 confirmed frames of textbook noise on a line of 200 at 0.001, the ten frames after `forget_clutter` have 2.7 times the chosen rate with averaging, 10 times at the quantile 0.25, and 97 times at 0.05.
5. **At a high rate, the memory lets fluctuating clutter through.** A cell of textbook noise with 100 times its neighbors' mean raises an alarm in 40% of frames at a rate of 0.1, and in 10% at 0.05. It's near the chosen rate from 0.02 down. At the quantile 1, clutter that fades slowly gets 9 times the rate at 0.001, as README.md warns.
6. **With power and no noise floor, strays among zeros blind the detector,** as README.md warns. With 1% of 200 cells reading 1, 5000 confirmed frames took the multiplier to over 30,000. No floor is the default.
7. **Setting up can take seconds without ranking too.** Averaging 10,000 sweeps, with 10,000 training cells on each side of a line of 65,536, took 6.4 s. README.md only warns of that for ranking.

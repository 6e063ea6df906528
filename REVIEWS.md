# Reviews

## 2027-01-08, after wrapping was added
I found no wrong answer, and two broken promises about time. Everything was run from a separate program that adds this package, built with `stet build`. Settings that aren't named are the defaults.

### What I tried
- 26,000 random small layouts, with and without wrapping, with ties, negative zeros and windows longer than the axis. Estimates and groups all matched a plain model, and wrapping refused no settings that were accepted without it.
- Measured rates for 180 mixes of shape, rate, sweeps and quantile: with the memory off, on, and with frames confirmed. They were near or under the chosen one.
- A counter's exact rate, worked out separately, for means from 1e-5 to 100, rates from 1e-9 to 0.01 and 8 to 20,000 training cells. It stayed under the chosen one.
- Multipliers for just over one sweep against those for one, at rates from 5e-324 to 0.999999. They agreed to nine digits.
- Bad readings, `Multiplier.of`, and `claim never panics` in a caller. They work as README.md says.
- Times with and without wrapping, for 18 shapes and 20 backgrounds, and over long runs.

### Bugs
1. **A detector gets 4 to 10 times slower once its cells have read 0 for about 22,000 frames.**
   - Input: `Settings { ..Settings.line(1_000_000, 1e-3), noise: :counts }`. Detect one frame of ones, and then frames of zeros.
   - Right: about the same time for each frame of zeros. README.md says that a million cells take about 0.1 s or less, with any kind of noise.
   - Seen: 0.05 s a frame at first, and 0.21 s from frame 22,200 to the end of my run, 1,200 frames later.
   - It's quicker to see on 10,000 cells. After 20 frames of ones, a frame of zeros takes 0.19 ms at first, and 1.9 ms from frame 25,000 to 30,000. With power and a noise floor of 0.1, it goes from 0.19 to 1.1 ms.
   - A sparse counter gets there in ordinary use. With 10,000 cells, and one count in a random cell in 30% of frames, a frame took 0.22 ms at first and 1.06 ms after 70,000 frames, and was still slowing. This was on an Intel Xeon, and may depend on the processor.
2. **Wrapping can make a ranked frame take nearly three times as long.**
   - Input: `Settings.grid(14, 14, 1e-3)`, with `:ranked(0.75)`, `:power(16.0)` and both axes wrapping. Readings are textbook noise from 16 sweeps, times 4 in odd rows, and times 4 again in odd columns.
   - Right: at most twice as long as without wrapping, as the ticket and NOTES.md require for the default windows. README.md gives 1.8 as the worst measured.
   - Seen: 103 µs a frame against 37, or 2.75 times, and 2.8 in another run. Each is the best of five runs of 300 frames. It's 2.4 times on 16 by 16, about 2.0 on 1024 by 14, and 1.2 on 32 by 64. Gains of 1.2 in place of 4, with 1000 sweeps, also give 2.8.

### For the owner to decide
These follow the written rules, or are gaps that the pages name, but each could hurt a user. The worst are first.
1. **Confirming empty frames while clutter is still being learned can deafen a detector for a long time, at a low rate.** Take a line of 1000 cells at 1e-6, with 1000 sweeps. Cells 25, 75, 125 and so on read 10, and the rest read 1. If every frame is confirmed from the start, the multiplier goes from 1.16 to 2.06 in 100 frames. It's 1.99 after 10,000, when a peak of 1.9 is missed, and still 1.52 after 100,000. It's much the same in textbook noise, where waiting 300 frames before confirming leaves it at 1.16. README.md doesn't say to wait.
2. **A signal that fades in may never be reported.** On a line of 200 at 0.001, after 200 frames of ones, one cell grows by 20% a frame. It passes 1000 in 38 frames, with no alarm in any. At 30% it's reported. Step 2 of README.md reads as if a signal got at least 8 frames.
3. **With narrow margins and the memory off, a smooth crest raises alarms, even where the axis wraps.** On the background of the ticket's case 8, cell 90's rate is 0.18 with 1000 sweeps, and 1 with 10,000, where 0.001 was chosen. The memory cures it. README.md only warns of a slope up to an edge, and rule 11 of NOTES.md has no exception.
4. **A corrected multiplier is too low once the clutter is gone,** as it is after `forget_clutter` or on carrying on from a saved multiplier. After 20,000 confirmed frames of textbook noise on a line of 200 at 0.001, the ten frames after `forget_clutter` have 2.7 times the chosen rate with averaging, 10 times at the quantile 0.25, and 97 times at 0.05.
5. **At a high rate, the memory lets fluctuating clutter through.** A cell of textbook noise with 100 times its neighbors' mean raises an alarm in 40% of frames at a rate of 0.1, and in 10% at 0.05. It's near the chosen rate from 0.02 down. At the quantile 1, clutter that fades slowly gets 9 times the rate at 0.001, as README.md warns.
6. **With power and no noise floor, strays among zeros blind the detector,** as README.md warns. With 1% of 200 cells reading 1, 5000 confirmed frames took the multiplier to over 30,000. No floor is the default.
7. **Setting up can take seconds without ranking too.** Averaging 10,000 sweeps, with 10,000 training cells on each side of a line of 65,536, took 6.4 s. README.md only warns of that for ranking.

## 2027-01-08, a second look at the same code
I looked where the review above didn't, and found one way to miss plain peaks, and two more broken promises about time. Everything was run from a separate program that adds this package, built with `stet build`. Settings that aren't named are the defaults, and the rate is 0.001.

### What I tried
- 3,458 random small layouts, each for 80 frames full of ties, with late and repeated confirmations. Turning the grid on its side, scaling power by up to 2^±700, and carrying on from a printed multiplier in place of `forget_clutter` left every threshold the same, to the last bit, once scaled back.
- About 7,400 mixes of 2 to 10,000 sweeps, 1 to 20,000 training cells, averaging or a quantile, and rates from 1e-300 to 0.9, against a separate integration. Each multiplier gave back its rate to about nine digits, or was at its lower limit and under the rate.
- A `persistence` from 1 to 1000, and a `memory` from 1 to 256, on clutter that fluctuates.
- Correction in bounded, clipped, rounded, spiky and clumped noise, and with reports confirmed in batches of up to 10,000. Batches of up to 1000 reached the chosen rate.
- Times for tall and thin grids, one-sided and large windows, stripes, and frames with up to 900,000 alarms.
- A grid of a million by a million, which stops the program for want of memory, as README.md says.

### Bugs
1. **At the highest quantiles, the memory deafens a detector in bounded noise, and confirming doesn't cure it.**
   - Input: `Settings { ..Settings.grid(32, 64, 1e-3), method: :ranked(1.0) }`. Every reading is `2.0 * rng.float()`, with no clutter, and each of 10,000 frames is confirmed. In every tenth frame of the last 5000, a copy of the detector is given the frame with row 16, column 32 set to 2.8.
   - Right: about 10,240 false alarms in those 5000 frames, by rule 7 of NOTES.md. The peak should be found, since it's 40% above anything that the noise can read, and rule 8 says that the memory doesn't deafen any quantile in plain noise. With `clutter: none` there are 10,306 alarms, and all 500 peaks are found. Averaging and the quantile 0.95 find all 500 with the memory on.
   - Seen: no false alarms, and 4 of the 500 peaks. That cell's threshold averages 3.46, against 2.02 with the memory off, and the multiplier has fallen to its limit of 1.000001. The quantile 0.99 finds 80 of the 500.
   - Textbook power that's clipped at 3 does it too: thresholds average 4.4, against 3.0. NOTES.md lets a rate be undershot if it's too high for any multiplier, but this one is reached with the memory off.
2. **A ranked frame takes over a minute and a half, where the same job on its side takes under a second.**
   - Input: `rows: Axis { cells: 4096, guard: 2, training: 256 }` and `columns: Axis { cells: 256, guard: 0, training: 0 }`, with `:ranked(0.75)` and `:power(16.0)`. So each column is a channel that trains only on itself. Readings are textbook noise from 16 sweeps, times 4 in odd columns.
   - Right: seconds at most. With the two axes swapped, and the odd rows louder, a frame takes 0.67 s. README.md warns that stripes can take ten times as long as even noise, which here takes 6.2 s.
   - Seen: 95 s for one frame.
   - It's quicker to see with 16 columns: 6.0 s, against 0.04 s on its side. With 512 training cells that's 23 s, against 0.07 s on its side and 0.85 s in even noise. Gains of 1.2 in place of 4, with 1000 sweeps, are as slow.
3. **With the default windows, a striped grid takes twice the time that README.md gives.**
   - Input: `Settings.grid(1000, 1000, 1e-3)`, with `:ranked(0.75)` and `:power(16.0)`. Readings are textbook noise from 16 sweeps, times 4 in every third column.
   - Right: about 0.6 s a frame. README.md only warns of stripes with a large window.
   - Seen: 1.1 s, and 1.2 to 1.4 s with the median, in three runs. Even noise took under 0.5 s.

### For the owner to decide
These follow the written rules, or are gaps that the pages name, but each could hurt a user. The worst are first.
1. **Loud interference for 8 frames blinds every cell for 300, and is never reported.** On a line of 200, after 200 frames of ones, every cell reads 1e6 for 8 frames. There's no alarm, and a peak of 20 would then be missed for 312 frames. After 7 such frames it's found at once.
2. **One confirmation can blind a cell for as long.** Confirming a frame in which a cell read 1e6 hides a peak of 20 there for 312 frames. That's so even if the report is from before `forget_clutter`, or from a detector of another shape with as many cells. Rule 4 only limits the multiplier.
3. **A noise floor deafens a low quantile.** Clutter is scaled to suit the quantile, but the floor isn't. On a line of 256 in textbook noise with a mean of 1, the quantile 0.25 finds 69% of peaks that add 12. With a floor of 1 it finds none, as no threshold is under 38.9. At the quantile 0.05, none is under 964. The same floor costs averaging next to nothing.
4. **A signal that stays, but varies more than the noise does, never stops being reported,** though README.md says in bold that a signal that stays does. With 16 sweeps, a cell at 1000 times the noise that fades like a single sweep is still reported in 64% of frames 2000 to 10,000. With 1000 sweeps, one that varies by 20% is reported in 73%. With the defaults, one that alternates between 100 and 1000 among ones is reported in every other frame.
5. **Confirming a long recording all at once overshoots.** On a line of 256, each reading is `(1.3 * rng.normal()).exp()`. Detecting 10,000 frames and then confirming them takes the multiplier to 89, where confirming as they come gives about 22. The next 10,000 frames have a fiftieth of the chosen rate. Rule 3 seems to force this, and README.md doesn't warn of it.
6. **A source that's 10 cells wide isn't reported at all, however strong it is.** On the default line of ones, 9 cells of 1e6 are a detection, and 10 are nothing. At the quantile 0.75, 14 are nothing. README.md only says that wide peaks raise their own thresholds.
7. **Clutter that fluctuates takes far longer to learn than `persistence`, and a short `memory` never holds it.** A cell of textbook noise with 1000 times its neighbors' mean is still reported in 78% of frames 200 to 500 with a persistence of 100, and in 43% of frames 3000 to 10,000 with one of 1000. At 100 times their mean, it's reported for good in 32% of frames with a memory of 1, 2% with 2, and 0.5% with 4.
8. **Averaging slows down with the window's width, even the guard's.** On a line of a million cells, a frame takes 14 s with 10,000 training cells on each side, and 8 s with 10,000 guard cells, against 0.06 s. README.md only says that ranking slows down.

# cfar
Finds small peaks on a background that varies from place to place, at a constant false alarm rate (CFAR). It's for spectrum monitors, depth sounders, particle counters and the like. Every cell of a line or a grid gets its own threshold, from its neighbors and its past.

Add it with `stet add PATH/TO/THIS/FOLDER signal/cfar`, and then:

```stet
import signal/cfar { Detector, Settings }

fn main() {
  // In a line of 200 cells, one cell in 1000 may raise an alarm when there's nothing there.
  var detector = Detector.new(Settings.line(200, 0.001))

  var frame = List.filled(200, 1.0)
  frame[80] = 20.0
  frame[81] = 35.0
  for detection in detector.detect(frame).detections {
    Console.print("cells {detection.cells}, with a peak at {detection.peak.cell}")
  }

  // When you know that a frame held nothing, say so, and the multiplier is corrected.
  quiet = detector.detect(List.filled(200, 1.0))
  detector.confirm_empty(quiet)
}
```
That prints `cells [80, 81], with a peak at 81`. demo/main.stet is a small spectrum monitor to start from.

Readings are on a linear scale, such as power or counts, so convert decibels first. A grid's frame is one list, a row at a time. `detect` fails on a frame of the wrong size, or with a reading that isn't from 0 to 1e290.

## Which kind of noise
Say what your readings are, with the setting `noise`. The rate is then near or under the one that you chose, without your confirming anything, except on the curved backgrounds that are described below.

| Each reading is | Pick |
|-|-|
| The power in one sweep | `:power(1.0)`, which is the default |
| The mean of 16 sweeps' power | `:power(16.0)`. Any number from 1 to 10,000 will do, and it needn't be whole. If sweeps overlap, give the number of independent ones that they're worth. |
| A number of independent random events, such as particles | `:counts`. Pass the counts themselves, and not counts per second. They needn't be whole. |

Below, *textbook noise* is the kind that you picked: exponentially distributed power in each sweep, or Poisson counts. Here's a counter:

```stet
import signal/cfar { Detector, Settings }

fn main() {
  var counter = Detector.new(Settings { ..Settings.line(200, 0.001), noise: :counts })

  var counts = List.filled(200, 100.0)
  counts[50] = 125.0
  counts[150] = 140.0
  for detection in counter.detect(counts).detections {
    Console.print("cell {detection.peak.cell} is over {detection.peak.threshold.to_fixed(1)}")
  }
}
```
That prints `cell 150 is over 133.4`.

With counts, at any steady mean and with the memory off, no cell's rate is over 1.3 times the chosen one. **That's for rates from 1e-9 to 0.01, and cells with at least 8 training cells.** Other settings are accepted, without that promise. Whole numbers can't hit a rate exactly, so it's well under for sparse counts: at 0.001 on the default line, it's about 0.4 of the chosen rate at a mean of 2, and 0.02 at a mean of 0.05. Counts can't be ranked, since sparse ones mostly tie at 0.

**With narrow margins, any curved background can raise too many alarms, until the memory has learned it.** So can one that slopes up to an edge. Many sweeps and large counts both give narrow margins. A cell on a crest, or at the top of such a slope, only has lower cells to train on, so without the memory it raises alarms far too often. The memory starts from 0, so it can take a hundred frames or more to catch up.

## Axes that wrap
If an axis is a circle, such as the bearings of a full scan or the Doppler bins of a spectrum, set its `wraps`. Otherwise the circle is cut open: a source that lies across the cut is reported twice, and a background that slopes through it raises too many alarms on one side, and too few on the other. Leave it off where the two ends aren't really neighbors, as with range, or a scan of only a sector.

```stet
import signal/cfar { Axis, Detector, Settings }

fn main() {
  line = Settings.line(360, 0.001)
  var sounder = Detector.new(Settings { ..line, columns: Axis { ..line.columns, wraps: true } })

  var bearings = List.filled(360, 1.0)
  bearings[359] = 60.0
  bearings[0] = 50.0
  for detection in sounder.detect(bearings).detections {
    Console.print("cells {detection.cells}, with a peak at {detection.peak.cell}")
  }
}
```
That prints `cells [0, 359], with a peak at 359`. Cells are listed in ascending order, so a detection's first and last cells needn't be its two ends.

A line's cells are its `columns`. On a grid, the `rows`, the `columns` or both may wrap, and an axis that doesn't keeps its edges. Along one that does, the last cell is next to the first, windows and detections carry on across that *seam*, and no threshold is adjusted for an edge. A window that's longer than the circle takes each cell once.

## How it works
1. **Neighborhood.** The *guard* cells right beside a cell are skipped, and the *training* cells beyond them are averaged or ranked. Make the guard as wide as your peaks, or they'll raise their own thresholds.
2. **Clutter.** Each cell keeps a moving average of its own readings. Two kinds of reading are left out. One is an alarm, until the cell has raised one in `persistence` frames in a row. The other is a sudden rise, even one that's too wide to raise an alarm, until it has lasted as long. Alarms in a frame that you confirm was empty are always learned. **So a signal that stays in one cell stops being reported,** after 8 frames or more. To keep seeing it, set `clutter: none`. But a lasting signal that varies more than the noise that you named may go on being reported.

   A ranked detector's multiplier suits its quantile and not a mean, so the cell's average is *scaled* before it enters the background: down for a low quantile, and up for a high one. In textbook noise, clutter then gets about the threshold that an averaging detector would give it, at any quantile. The scale is nearer 1 in steadier noise. A low quantile goes by how near the multiplier is to 1, and a high one by how little the cell's readings move from frame to frame. So from about 0.95 up, clutter that takes tens of frames to fade looks steadier than it is, and raises more alarms: 5 to 12 times the chosen rate on the default line at 0.001, and more with a larger window.

   Bounded or clipped noise has no tail to allow for, so an average is never scaled far past the highest of the last 512 to 1024 readings that its cell has learned, with the default `memory`. In noise that's uniform from 0 to 2, the quantile 1 gets thresholds of about 2.25. A peak that's missed is learned, and lifts that limit for as long, so a cell with frequent weak peaks is treated like clutter.
3. **Threshold.** A cell's background is the greatest of its neighborhood, its clutter and the noise floor, and with power, its threshold is that times the multiplier. With counts, it's the background plus a margin, which grows about as the background's square root, and is its starting size times the multiplier less 1. Near an edge there are fewer training cells, and the threshold is adjusted to make up for that.
4. **Detections.** Cells above their thresholds that touch, even at a corner, are one detection. The report also has every cell's neighborhood, background and threshold.
5. **Correction.** The multiplier starts at the textbook value for your noise. `confirm_empty` raises it if the frame had more alarms than the rate times its cells, and lowers it if there were fewer. Confirm empty frames whether or not they had alarms, or it will only ever rise. With counts it starts at 2, and rises if particles come in clumps. It never goes under 2, even if the rate then stays under the chosen one.

**You can confirm from the first frame,** and straight after `forget_clutter()`. A cell's moving average starts from 0, so clutter raises alarms until the memory has filled. The rule is that an alarm doesn't raise the multiplier if a full memory would have stopped it, going by the mean of the readings that its cell has learned so far. Where there's nothing to go by, it doesn't either, and the first `persistence` frames don't move the multiplier at all. The limit is that **clutter which appears or grows later is taken for noise until it's learned,** and so is clutter that varies more than your noise. Confirming those frames raises the multiplier, which at a low rate is very slow to come back. So when the scene changes, call `forget_clutter()`. A mean of a few readings is rough, too, so where many cells fluctuate like single sweeps, the multiplier can still rise a little: up to a fifth in the cases measured.

With power, a frame in which every cell reads 0 is taken to be from a dead sensor, and confirming it leaves the multiplier alone. **A sensor that's partly dead, or stuck at any other reading, isn't recognized.** Confirming its frames can lower the multiplier, and you'll get too many alarms when it recovers. Clutter fades during a long outage, so call `forget_clutter()` after one.

Correction learns by counting alarms, so if your noise is far from the textbook's, it needs enough empty frames to be allowed a thousand alarms or so, and a few hundred frames at least. If most of the alarms come in a few frames, the rate can settle at several times the chosen one, since each step is limited. **Once the multiplier is at its lower limit of 1.000001, the rate may stay under the chosen one,** as it does for the highest quantiles in bounded noise. Save `detector.multiplier`, and pass it as `first_multiplier` to carry on from there. Read it back with `cfar.Multiplier.of(number)`, which gives none if it's out of range, where a plain number would panic. `forget_clutter()` clears the cells' pasts, as after retuning.

## Settings
Start from `Settings.line(cells, rate)` or `Settings.grid(rows, columns, rate)`, and change what you need, as in `Settings { ..Settings.grid(64, 256, 1e-4), method: :ranked(0.75) }`.

| Field | Default | Meaning |
|-|-|-|
| `rows`, `columns` | 2 guard cells, and 16 training cells on a line or 4 on a grid, with no wrapping | An `Axis { cells, guard, training, wraps }`. Guard and training cells are counted on each side of a cell. |
| `noise` | `:power(1.0)` | `:power(sweeps)` or `:counts`, as above. |
| `method` | `:average` | `:ranked(0.75)` takes that quantile. It's slower, but a strong peak doesn't hide a weak one near it. It's only for power. |
| `clutter` | `Clutter { persistence: 8, memory: 32 }` | How many frames a peak lasts before it's learned, and about how many are averaged. |
| `noise_floor` | 0 | The least that a cell's mean reading is taken to be. A reading at or under it is never an alarm. A low quantile scales it down, as it does steady clutter. **Set it if your power can read 0,** or any reading among zeros is an alarm, and confirming such frames can raise the multiplier until real peaks are missed. Counts don't need one. |
| `first_multiplier` | none | The multiplier to start with, from 1.000001 to 1e50, or from 2 for counts. |

With the default windows, a frame of a million cells takes about 0.1 s or less, or 0.6 s for a ranked grid (bench/main.stet), with any kind of noise. Wrapping takes at most twice as long, and usually adds little. But it may take over twice as long where a wrapped axis has under 32 cells: a ranked grid of 14 by 14 with crossed stripes measured 4 times. Setting up takes up to about 0.1 s. With thousands of sweeps, ranking and a window that's thousands of cells wide, it takes seconds. Ranking slows down with the window's area. Rows or columns of unequal gain take about as long as even noise, and so does a slope along one axis (bench/stripes.stet). **A background that changes sharply along both axes stays slow,** such as crossed stripes or a steep diagonal slope. That can take two or three times as long as even noise with the default windows, and eight times with 16 training cells on each side.

## What's proved
These hold for all accepted settings and all frames, with each kind of noise, and with or without wrapping. None of them says how often noise raises an alarm, or that a real peak is found. Those are only tested. The claims are in cfar.stet and proved.stet, and rules.stet and inner/proofs/ define their terms.

**Running**
- No call panics, and every call ends. That doesn't cover running out of memory, or say how long a call takes. Settings for more cells than your machine can hold will still stop the program. To have it proved again in your own program, put `claim never panics` and `claim terminates` on the function that calls the detector. A `must not panic` line in your file is refused for now.
- `detect` refuses a frame just when it's the wrong size, or has a reading that isn't from 0 to 1e290. A refused frame or report changes nothing.

**Thresholds**
- Whatever a cell and its guard cells read, its neighborhood estimate is the same, to the last bit. That includes guard cells across a seam.
- If a frame is turned along axes that wrap, its neighborhood estimates turn with it, to the last bit. With the memory off, so do its thresholds.
- A cell's background is the greatest of its neighborhood estimate, its clutter before this frame and the noise floor. With averaging, its clutter is its moving average, and neither that nor the floor is scaled.
- With power, a threshold is `background * (1 + (multiplier - 1) * edge_factor)`, up to the limit for edges that NOTES.md gives. With counts, it's `background + (multiplier - 1) * starting_margin`. If the noise floor is higher, it's that.
- A reading at or below its background is never an alarm, and nor is one at or under the noise floor.
- At the same multiplier, the memory never puts a threshold under what the neighborhood and the floor alone would give.
- A cell's edge factor follows from the textbook multipliers for its own number of training cells, and for the most that any cell has. With counts, its starting margin follows from the rate, its own number of training cells and its background. Their values are only tested.
- With counts, no threshold is under 1, so a lone count is never an alarm.
- With counts, the multiplier starts at 2 unless you give one, and is never under 2. No run of frames and confirmations takes a threshold under what a new detector, with no first multiplier, would set on the same background.
- A detector that carries on from a saved multiplier sets the same thresholds as the one that saved it, on the same backgrounds. Clutter isn't saved, so until that's learned again, its backgrounds can be lower and it can raise many more alarms.

**Detections**
- Every cell above its threshold is in exactly one detection, and no other cell is in any.
- Each detection is in one piece, and no two touch, even across a seam.
- A peak is the first of its detection's highest cells, and has that cell's row, column, reading and threshold.

**Clutter**
- `detect` adds each reading to its cell's moving average, but for the alarms and sudden rises that step 2 leaves out. That a rise which lasts does get learned, and so stops being reported, is only tested.
- `confirm_empty` adds the report's alarms to those averages, and no other readings. `forget_clutter` clears every cell, and with `clutter: none`, nothing is remembered.
- A ranked detector's scale takes in the same readings as the average. Its value is only tested.
- A short peak doesn't hide one in the next frame. Say that a cell has no alarm in one frame, and then has one in each of the next few, which are fewer than `persistence`. If you confirm nothing meanwhile, its threshold in the frame after them is what it would have been without them.
- The same goes for a burst that's as short, whether or not it's reported. Each of its readings has to be high enough to be an alarm on the cell's clutter, on the noise floor, and on the cell's reading just before the burst. A ranked detector scales all three.

Anything weaker or slower may be learned. A signal that builds up gently can become clutter without ever being reported.

**Correction**
- A confirmed empty frame never lowers the multiplier if it had too many alarms when it was reported, or would have too many at the current multiplier. It can only raise the multiplier if it would have too many at the current one. *Too many* is more than the rate times the number of cells, and both counts use the report's backgrounds.
- Confirming a report with too many alarms lowers no cell's threshold, as long as its background stays the same.
- One confirmation leaves the multiplier between 0.49 and 2.01 times what it was, and the same goes for its margin above 1. No other call changes it.
- With power, confirming a frame of zeros succeeds, and leaves the multiplier as it was.

## What's only tested
- That the rate is the chosen one in textbook power with the clutter memory off, in every cell of a line or a grid, with any quantile and any number of sweeps.
- That the rate for counts is at most 1.3 times the chosen one. It's worked out exactly for many means, rates and numbers of training cells, and measured on lines and grids, and with the memory on, along a slope.
- That `confirm_empty` moves the multiplier at all, and that the rate then approaches the chosen one in textbook, spiky and very steady noise, and for particles that come in pairs.
- That clutter which is there from the start doesn't raise the multiplier, and that the first `persistence` frames leave it alone.
- That at any quantile, the memory costs little sensitivity in textbook, bounded or clipped noise, holds clutter that fluctuates to near the chosen rate, and stops reporting steady clutter even when the multiplier is near 1. A counter's hot cells stop being reported too.
- That an estimate is the mean or the chosen quantile, that the scales for clutter and the floor are as NOTES.md says, and that detections come in order. Each is compared with a plain version on generated inputs.
- That turning every frame turns the thresholds with the memory on and frames confirmed, and that the same cells are grouped together.
- That backgrounds stay finite, and thresholds are numbers, with the most extreme settings and readings.
- That rows or columns of unequal gain take at most twice as long to rank as even noise. test/stripes.sh times that.
- The defaults, and which settings are accepted, including that wrapping refuses none that are accepted without it.

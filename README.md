# cfar
This Stet package finds small peaks on a background that varies from place to place, at a constant false alarm rate (CFAR). It's for spectrum monitors, depth sounders, particle counters and the like. You give it frames of readings and the share of false alarms that you can tolerate. It gives every cell of a line or a grid its own threshold, from the cell's neighbors and its past, and reports what's above it.

## Getting started
Create a program with `stet new monitor tool empty`. In that folder, run `stet add PATH/TO/THIS/FOLDER signal/cfar`, and put this in src/main.stet:

```stet
import signal/cfar { Detector, Settings }

fn main() {
  // In a line of 200 cells, one cell in 1000 may raise an alarm when there's nothing there.
  var detector = Detector.new(Settings.line(200, 0.001))

  var frame = List.filled(200, 1.0)
  frame[80] = 20.0
  frame[81] = 35.0
  for detection in detector.detect(frame).detections {
    Console.print("cells {detection.cells}, with a peak at {detection.peak.cell}")
  }

  // When you know that a frame held nothing, say so, and the multiplier is corrected.
  quiet = detector.detect(List.filled(200, 1.0))
  detector.confirm_empty(quiet)
}
```
`stet run src/main.stet` then prints `cells [80, 81], with a peak at 81`. For a small spectrum monitor, run `stet run demo/main.stet` in this package's folder.

Readings are on a linear scale, from 0 to 1e290, so convert decibels first. A grid's frame is one list, a row at a time.

## Settings
Start from `Settings.line(cells, rate)` or `Settings.grid(rows, columns, rate)`, and change what you need, as in `Settings { ..Settings.line(200, 0.001), noise: :counts }`.

| Field | Default | Meaning |
|-|-|-|
| `noise` | `:power(1.0)` | `:power(n)` says that each reading is the mean power of n independent sweeps, from 1 to 10,000. `:counts` says that it's a number of random events, and not a number per second. Neither needs to be whole. |
| `rows`, `columns` | 2 guard cells, and 16 training cells on a line or 4 on a grid | Each is an `Axis { cells, guard, training, wraps }`, and a line's cells are its `columns`. Guard and training cells are counted on each side. Set `wraps` if the axis is a circle, such as the bearings of a full scan. Windows and detections then carry on across its *seam*. |
| `method` | `:average` | `:ranked(0.75)` takes that quantile of the training cells. It's slower and only for power, but a strong peak doesn't hide a weak one near it. |
| `clutter` | `Clutter { persistence: 8, memory: 32 }` | These say how many frames a peak lasts before it's learned, and about how many are averaged. `none` turns the memory off. |
| `noise_floor` | 0 | This is the least that a cell's mean reading is taken to be. Set it if your power can read 0. Counts don't need one. |
| `first_multiplier` | none | To carry on from a saved `detector.multiplier`, pass `cfar.Multiplier.of(number)`. That gives none if it's out of range, where a plain number would panic. |

## How it works
1. **Neighborhood.** The *guard* cells right beside a cell are skipped, and the *training* cells beyond them are averaged or ranked.
2. **Clutter.** Each cell keeps a moving average of its own readings. Alarms and sudden rises are left out until they have lasted `persistence` frames. Call `forget_clutter()` when the scene changes.
3. **Threshold.** A cell's *background* is the greatest of its neighborhood, its clutter and the noise floor. With power, its threshold is that times the *multiplier*. With counts, it's that plus a margin, which grows with the multiplier and the background's square root. Both are adjusted near an edge.
4. **Detections.** A cell above its threshold is an *alarm*. Alarms that touch, even at a corner, are one detection. The report also has every cell's neighborhood, background and threshold.
5. **Correction.** The multiplier starts out right for *textbook noise*, which is exponentially distributed power in each sweep, or Poisson counts. `confirm_empty` learns a frame's alarms as clutter. It raises the multiplier if they were *too many*, meaning more than the rate times the number of cells, and lowers it if they were fewer. You can confirm from the first frame. Confirm empty frames whether or not they had alarms, or the multiplier will only rise.

## Limits
**Peaks can be missed.**
- A wide source isn't reported at all, however strong it is. On the default line, 10 cells is too wide. Make the guard as wide as your peaks.
- A signal that stays in one cell becomes clutter, after 8 frames or more, and one that builds up gently may never be reported. To keep seeing them, set `clutter: none`.
- Loud interference for 8 frames, or one loud reading that's confirmed, can hide peaks for about 300 frames.
- Clutter that appears or grows later, or varies more than your noise, is taken for noise until it's learned. Confirming those frames raises the multiplier, which at a low rate is very slow to come back. Even clutter that's there from the start has raised it by a fifth, where many cells fluctuate like single sweeps.
- Confirming a long recording all at once makes the multiplier overshoot, so confirm frames as they come.

**The rate can be off.**
- With power and no noise floor, any reading among zeros is an alarm. Confirming such frames can raise the multiplier until real peaks are missed.
- With many sweeps or large counts, a curved background, or one that slopes up to an edge, raises too many alarms until the memory has learned it. That can take a hundred frames or more.
- A corrected multiplier gives too many alarms just after the clutter is forgotten. So does a saved one, since clutter isn't saved.
- A high rate, a short memory or a long persistence lets fluctuating clutter through. Quantiles from about 0.95 up let more of it through if it fades slowly. A lasting signal that varies more than your noise may go on being reported.
- With power, a frame of zeros is taken to be from a dead sensor, and doesn't move the multiplier. Clutter fades meanwhile, so forget it after a long outage. A sensor that's partly dead, or stuck at another reading, isn't recognized, and confirming its frames can lower the multiplier.
- If your noise is far from the textbook's, correction needs enough frames to be allowed about a thousand alarms, and a few hundred frames at least. If most alarms come in a few frames, the rate can settle at several times the chosen one.
- The rate may stay well under the chosen one for sparse counts, or once the multiplier is at its lower limit of 1.000001, or 2 for counts.

**Some settings are slow.** With the default windows, a million cells take about 0.1 s or less to set up, and as long for each frame, or 0.6 s for a ranked grid (bench/main.stet).
- Averaging slows down with the window's width, including the guard's, and ranking with its area. With thousands of sweeps and a window that's thousands of cells wide, setting up takes seconds.
- Ranking a background that changes sharply along both axes, such as crossed stripes, takes two or three times as long as even noise, and eight times with 16 training cells.
- Wrapping takes at most twice as long, unless a wrapped axis has under 32 cells, where it has taken four times.
- On some processors, frames get 5 to 8 times slower once cells have read 0 for over 20,000 frames.

## What's proved
These hold for all accepted settings and all frames. None of them says how often noise raises an alarm, or that a real peak is found. The exact claims are in cfar.stet and proved.stet.

- No call panics, and every call ends, unless memory runs out. To have that proved in your program, put `claim never panics` and `claim terminates` on the function that calls the detector, since `must not panic` is refused there for now.
- `detect` refuses a frame just when it's the wrong size or has a reading that's out of range. A refused frame or report changes nothing.
- Whatever a cell and its guard cells read, its neighborhood estimate is the same, to the last bit.
- If a frame is turned along axes that wrap, its estimates turn with it. With the memory off, so do its thresholds.
- Backgrounds and thresholds follow step 3, where a ranked detector first scales the clutter and the floor. The sizes of those scales and of the adjustments are only tested. At the same multiplier, the memory never lowers a threshold.
- A reading at or under its background or the noise floor is never an alarm. With counts, nor is a lone count, and no threshold falls under what a new detector with no first multiplier would set on the same background.
- A detector that carries on from a saved multiplier sets the same thresholds on the same backgrounds.
- Every alarm is in exactly one detection, and no other cell is in any. Each detection is in one piece, no two touch, and each one's peak is the first of its highest cells.
- Cells learn just the readings that steps 2 and 5 say. After `forget_clutter()`, or with the memory off, they remember nothing.
- After a frame with no alarm there, fewer than `persistence` alarms in a row leave a cell's next threshold as it would have been without them, if you confirm nothing meanwhile. So does as short a burst that isn't reported, if it would be an alarm on the cell's clutter, on the floor and on the reading just before it.
- A confirmed frame never lowers the multiplier if it had too many alarms, or would have too many now. It can only raise the multiplier if it would have too many now.
- One confirmation leaves the multiplier, and its margin above 1, between 0.49 and 2.01 times what they were. No other call moves it, and with power, nor does a frame of zeros.

## What's only tested
- In textbook power with the memory off, every cell has the chosen rate, with any quantile and any number of sweeps.
- With counts at a steady mean, the rate is at most 1.3 times the chosen one. That's promised for rates from 1e-9 to 0.01, and cells with at least 8 training cells.
- Confirming brings the rate toward the chosen one in textbook, spiky and very steady noise, and for particles that come in pairs.
- The first `persistence` frames leave the multiplier alone, and clutter that's there from the start hardly raises it.
- At any quantile, the memory costs little sensitivity in textbook, bounded or clipped noise, holds fluctuating clutter near the chosen rate, and stops reporting steady clutter.
- An estimate is the mean or the chosen quantile. The adjustments for edges, a counter's margins and a ranked detector's scales have the sizes that NOTES.md describes. Detections come in order.
- Turning every frame turns the thresholds and the detections, with the memory on and frames confirmed.
- Backgrounds stay finite, and thresholds are numbers, with the most extreme settings and readings.
- Rows or columns of unequal gain take at most twice as long to rank as even noise.
- The defaults are as above, bad settings are refused, and wrapping refuses none that are accepted without it.

`stet prove --thorough` checks the proofs, and `stet test --thorough --scripts` runs the tests. NOTES.md has the finer rules.

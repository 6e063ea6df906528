# Notes

## Open questions
None.

## Rules that must always hold
They hold for each kind of noise.
1. A cell never contributes to its own neighborhood estimate, not even by rounding, and nor do the guard cells right beside it, on either side of a seam.
2. Every cell above its threshold belongs to exactly one detection, and no other cell does.
3. A confirmed empty frame with too many alarms never lowers the multiplier. If it's confirmed late, that goes for one that had too many when it was reported, and for one that has too many now.
4. Only a frame that I confirm moves the multiplier, and no single frame can blind the detector by moving it far. With power, confirming a frame in which every cell reads 0 succeeds, and never moves it.
5. If I keep confirming empty frames, the false alarm rate approaches the one that I chose, as far as rule 4 and the multiplier's lower limit allow.
6. I needn't wait before I confirm frames, for a new detector or after forgetting the clutter. With the memory on, the first `persistence` frames don't move the multiplier. Clutter that's there from the first frame, and varies no more than my noise, doesn't deafen me by raising it.
7. When I name my noise rightly, the rate is near or under the chosen one without my confirming anything. With narrow margins, though, any curved background can raise too many alarms, until the memory has learned it.
8. A passing peak or burst isn't remembered as clutter, unless I confirm that its frame was empty, so it doesn't hide the next one.
9. Whichever quantile I pick, the memory neither deafens me in plain noise, even if that's bounded or clipped, nor lets lasting clutter through. A lasting signal that varies more than the noise that I named may go on being reported.
10. A reading at or under its background or the noise floor is never an alarm, at any quantile. The memory can only raise a threshold above what the neighborhood and the floor alone would give.
11. With counts, no run of frames and confirmations takes a threshold under what a new detector, with no first multiplier, would set on the same background.
12. It doesn't matter where a seam falls. If I turn every frame by the same number of cells along an axis that wraps, the thresholds turn with them, apart from rounding, and the same cells are grouped together.
13. A frame that's refused changes nothing.

## Other rules
### Refusals
- Settings with several faults are refused for the first of these: the number of cells, the rate, the quantile, the clutter, the floor, the sweeps or what counts don't allow, a cell with no training cells, and a rate that's too low. A frame's size is checked before its readings.
- The multiplier stays from 1.000001 to 1e50. A rate so high that it would need a lower one is undershot, and one so low that it would need a higher one is refused. A counter's starts at 2 and stays from 2 to 1e50, and no rate is too low for it.

### Neighborhoods and detections
- Windows stop at the edges of an axis that doesn't wrap. On one that does, the distance between two cells is the shorter way around. So a window that's longer than the axis takes each cell once, and a guard cell one way around is never a training cell the other way.
- A ranked estimate is one of the readings: the one whose rank is the quantile times their number, rounded up.
- A reading that equals its threshold isn't an alarm.
- A detection lists its cells in ascending order, even across a seam, and detections are in order of their first cells.

### Thresholds
- With power, a threshold is `background * (1 + (multiplier - 1) * edge_factor)`. The edge factor is such that the textbook multiplier gives every cell the chosen rate. It can be huge if that multiplier is near 1, so a cell's margin above 1 is at most the greatest of its textbook margin, the multiplier's margin, and their product.
- With counts, it's `background + (multiplier - 1) * starting_margin`. The starting margin is a base plus a multiple of the background's square root. Both follow from the rate and the cell's own number of training cells, and the base is at least 1. A billionth of the background is added, so that rounding can't make a flat frame raise an alarm.
- A threshold that would be under the noise floor is raised to it.

### Clutter
- Clutter starts at 0, and can only raise a background. So with the memory on, the rate in single sweeps of textbook noise starts under the chosen one. For the default line at 0.001, it's about a third of it with averaging, a sixth at the quantile 0.25, and a hundredth at 0.01.
- A reading is a sudden rise if it would be an alarm on each of three backgrounds: the cell's clutter, the noise floor, and the lowest reading since the cell last began a whole run of `persistence` frames above the first two's thresholds. So without a noise floor, a new detector learns nothing before frame `persistence`. Clutter that only ever comes in shorter bursts is learned only from confirmed frames.
- A ranked detector multiplies a cell's mean, and that lowest reading, by a scale. The full scale is the textbook multiplier for averaging in the middle of the frame, over the cell's own textbook multiplier.
  - If that's under 1, the scale's reciprocal goes in a straight line from 1 to its full value, as the cell's margin goes from 0 to its textbook margin.
  - If it's over 1, the scale's cube root goes in a straight line from 1 to its full value, as the cell's swing goes from 0 to its mean over the square root of the number of sweeps. The swing is a moving average of how far each learned reading is from the last one, or under the mean if that's more.
  - That scale never lifts the mean by more than 1.25 times as much as the cell's highest learned reading is above it. Learned readings are taken in spans of 16 times `memory`, and the highest is from the current span and the one before. A missed peak is learned too, so a cell with frequent weak peaks is treated like clutter.
  - The noise floor is scaled as clutter that never varies is, with the memory on or off. So it's scaled down if the full scale is under 1, and otherwise not at all.

### Confirming
- A report may be confirmed late or out of order. Its alarms are counted again at the current multiplier, on the backgrounds that it reported. One that's confirmed twice counts twice, and one with another number of cells is refused. Nothing else checks that it came from this detector.
- Two kinds of alarm count toward a frame's having too many, and are learned like any other, but don't raise the multiplier. One, with the memory on, is an alarm that a full memory would have stopped, going by the mean of what its cell has learned, or any alarm in a cell that has learned nothing. The other, with power only, is an alarm on a background of 0.
- Whether a frame is among the first `persistence`, and whether a full memory would have stopped an alarm, are settled when it's reported.

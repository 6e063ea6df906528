# Notes

## Open questions
- **When rules 4 and 7 conflict, should a step still be limited?** Today it is. If most alarms come in a few frames, the limit leaves many of them uncounted, and the rate settles above the chosen one. With 2000 cells, a rate of 0.001 and noise whose spread varies log-normally from frame to frame, it settled at about 4 times the chosen rate. Lifting the limit would let one frame that's confirmed by mistake blind the detector.
- **Should a ranked detector's clutter be a quantile too?** Today it's a mean, times a multiplier that suits the quantile. In textbook noise with the memory on, a median starts at about a hundredth of the chosen rate, with thresholds half as high again. With a quantile of 0.95 and a rate of 0.001, a cell of fluctuating clutter raises an alarm in about a sixth of the frames. Scaling the mean would suit textbook noise, but would misjudge steady clutter.
- **Should stray counts among zeros raise the multiplier, if there's no noise floor?** With the memory on they do, since a cell's clutter fades toward 0 without reaching it. On a line that was one fifth busy, with counts in 0.3% of the other cells, a rate of 0.001 was met by a multiplier of 200,000, which blinds the busy part. With a noise floor of 1 it was 1.25. Ignoring those alarms would break rule 7 for sparse counts, and a default floor would depend on the readings' units.
- **Is a signal that never goes away a detection or clutter?** SPEC.md asks for persistent clutter to be remembered, and the readings alone can't tell the two apart. So a peak that stays in one cell is reported for a while and then becomes clutter. The user sets how long that takes, or turns the memory off.
- **Which count of alarms is meant, if a frame is confirmed late?** The multiplier may have moved since. It's never lowered if the frame had too many alarms when it was reported, or would have too many now.

## Rules that must always hold
1. A cell never contributes to its own neighborhood estimate, not even by rounding, and nor do the guard cells right beside it.
2. Every cell above its threshold belongs to exactly one detection, and no other cell does.
3. A confirmed empty frame with too many alarms never lowers the multiplier.
4. Only a frame that I confirm moves the multiplier, and no single frame can blind the detector by moving it far.
5. A passing peak isn't remembered as clutter, unless I confirm that its frame was empty, so it doesn't hide the next one.
6. A frame that's refused changes nothing.
7. If I keep confirming empty frames, the false alarm rate approaches the one that I chose.

## Other rules
- A reading that equals its threshold isn't an alarm.
- The multiplier stays from 1.000001 to 1e50, so a reading at or below its background is never an alarm. A rate so high that it would need a lower multiplier is undershot, and one so low that it would need a higher one is refused.
- Windows stop at the frame's edges, and don't wrap around. Settings that leave any cell without a training cell are refused.
- Near an edge, the multiplier's margin above 1 is scaled so that the textbook multiplier gives every cell the chosen rate. That factor can be huge if the textbook multiplier is near 1, so a cell's margin is at most the greatest of its textbook margin, the multiplier's margin, and their product.
- A ranked estimate is one of the readings: the one whose rank is the quantile times their number, rounded up.
- A reading is a sudden rise if it would be an alarm on each of three backgrounds: the cell's clutter, the noise floor, and the lowest reading since the cell last began a whole run of `persistence` frames above the first two's thresholds. So without a noise floor, a new detector learns nothing before frame `persistence`. Clutter that only ever comes in shorter bursts is learned only from confirmed frames.
- Clutter starts at 0, and can only raise a background. So with the memory on, the rate in textbook noise starts under the chosen one, at about 0.4 of it for the default line at 0.001.
- A report may be confirmed late or out of order. Its alarms are counted again at the current multiplier. One that's confirmed twice counts twice, and one with another number of cells is refused. Nothing else checks that it came from this detector.
- An alarm on a background of 0 counts toward a frame's having too many, but doesn't raise the multiplier, since no multiplier would stop it.

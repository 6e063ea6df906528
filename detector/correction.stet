// Steps the multiplier toward the chosen rate, from a frame that was confirmed to be empty.
part of cfar

// One step toward the chosen rate, for an empty frame.
inline fn Detector.multiplier_after(self, report: Report) -> Multiplier {
  require report.readings.size == @edges.size()

  // The alarms are counted again, so that a batch of old reports doesn't correct one error many
  // times over.
  var thresholds = @thresholds(report.backgrounds)
  allowed = @allowed_alarms()
  had_too_many = F64(report.alarm_count()) > allowed
  has_too_many = F64(count_above(report.readings, thresholds)) > allowed

  // Early clutter is the memory's to stop, so it's left out of a count that could raise the
  // multiplier.
  if has_too_many {
    for cell in report.early_clutter { thresholds[cell] = F64.infinity() }
  }

  alarms = curable_alarms(report.readings, thresholds)
  corrected = multiplier.corrected(@multiplier, alarms, allowed, @settings.false_alarm_rate)
  is_too_low = @settings.noise is :counts and corrected < poisson.least_multiplier
  next = if is_too_low { poisson.least_multiplier } else { corrected }
  if had_too_many or has_too_many { max(next, @multiplier) } else { next }
}

// The alarms that a full memory would have stopped, going by what their cells have learned so far.
// If that's nothing, any alarm may be clutter.
fn Detector.early_clutter(
  self,
  detections: [Detection],
  estimates: [F64],
  frame: [F64],
) -> List<Size> {
  require estimates.size == @pasts.size(), frame.size == @pasts.size()
  proved require every detection in detections {
    every cell in detection.cells { cell < frame.size }
  }

  claim every cell in result { cell < frame.size }

  var cells = List<Size>()
  if @settings.clutter is none { return cells }
  for detection in detections {
    for cell in detection.cells {
      stands_out = @pasts.at(cell).mean() is some(mean)
        and frame[cell] > @threshold(cell, @background(cell, estimates[cell], mean))
      if not stands_out { cells.push(cell) }
    }
  }

  cells
}

fn count_above(readings: [F64], thresholds: [F64]) -> Size {
  require thresholds.size == readings.size
  claim result == cells_above(readings, thresholds)

  var count = 0
  for cell, reading in readings { count += Int(reading > thresholds[cell]) }
  count
}

// Counts the alarms that a higher multiplier could stop. It can't lift a threshold of 0, and
// chasing those alarms would blind every other cell. A counter has no such threshold.
fn curable_alarms(readings: [F64], thresholds: [F64]) -> Size {
  require thresholds.size == readings.size
  claim result <= cells_above(readings, thresholds)

  var count = 0
  for cell, reading in readings { count += Int(reading > thresholds[cell] > 0.0) }
  count
}

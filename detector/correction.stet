// Steps the multiplier toward the chosen rate, from a frame that was confirmed to be empty.
//
// Two kinds of frame say nothing about the noise, and leave the multiplier alone:
// - A *warm-up* frame is one of the first `persistence` that a blank memory sees. Nothing can have
//   lasted yet, so clutter can't be told from noise.
// - With power, a frame of zeros is from a dead sensor.
//
// Every alarm counts toward a frame's having too many, and such a frame never lowers the
// multiplier. But two kinds of alarm never raise it:
// - No multiplier can lift a threshold of 0, and chasing its alarm would blind every other cell.
// - *Unlearned clutter* is an alarm that a full memory would have stopped, and soon will.
part of cfar

fn Detector.shows_noise(self, report: Report) -> Bool {
  is_dead = @settings.noise is :power(_) and report.readings.all(reading => reading == 0.0)
  not report.is_warm_up and not is_dead
}

inline fn Detector.multiplier_after(self, report: Report) -> Multiplier {
  require report.readings.size == @edges.size()
  claim 0.49 * (@multiplier - 1.0) <= result - 1.0 <= 2.01 * (@multiplier - 1.0)

  // The alarms are counted again, so that a batch of old reports doesn't correct one error many
  // times over.
  thresholds = @thresholds(report.backgrounds)
  allowed = @allowed_alarms()
  has_too_many = F64(count_alarms(report.readings, thresholds, _ => true)) > allowed

  // Unlearned clutter is only left out of a count that could raise the multiplier. Leaving it out
  // of the others would lower the multiplier too far. With `&`, the loop has no branches.
  alarms = count_alarms(report.readings, thresholds, cell => {
    (thresholds[cell] > 0.0) & (not (has_too_many & report.is_unlearned_clutter[cell]))
  })

  corrected = multiplier.corrected(@multiplier, alarms, allowed, @settings.false_alarm_rate)
  is_too_low = @settings.noise is :counts and corrected < poisson.least_multiplier
  next = if is_too_low { poisson.least_multiplier } else { corrected }
  may_fall = not has_too_many and F64(report.alarm_count()) <= allowed
  if may_fall { next } else { max(next, @multiplier) }
}

// Marks the alarms that a full memory would have stopped, going by the mean of what their cells
// have learned so far. If that's nothing, any alarm may be clutter.
fn Detector.mark_unlearned_clutter(
  self,
  detections: [Detection],
  estimates: [F64],
  frame: [F64],
) -> List<Bool> {
  require estimates.size == @pasts.size(), frame.size == @pasts.size()
  proved require every detection in detections {
    every cell in detection.cells { cell < frame.size }
  }

  claim result.size == frame.size

  var marks = List.filled(frame.size, false)
  if @settings.clutter is none { return marks }
  for detection in detections {
    for cell in detection.cells {
      stands_out = @pasts.at(cell).mean() is some(mean)
        and frame[cell] > @threshold(cell, @background(cell, estimates[cell], mean))
      marks[cell] = not stands_out
    }
  }

  marks
}

inline fn count_alarms(
  readings: [F64],
  thresholds: [F64],
  is_counted: pure fn(Size) -> Bool,
) -> Size {
  require thresholds.size == readings.size
  claim result <= cells_above(readings, thresholds)
  claim if (every cell in 0..readings.size { is_counted(cell) }) {
    result == cells_above(readings, thresholds)
  }

  var count = 0
  for cell, reading in readings {
    count += Int((reading > thresholds[cell]) & is_counted(cell))
  }

  count
}

// The terms that cfar.stet's claims use. They're written apart from the code, so that a slip in the
// code doesn't change them too.
part of cfar

// Every cell above its threshold is listed exactly once, and nothing else is listed.
pub spec fn covers_alarms(detections: [Detection], readings: [F64], thresholds: [F64]) -> Bool {
  thresholds.size == readings.size and every cell: Int {
    is_above = 0 <= cell < readings.size and readings[cell] > thresholds[cell]
    detections.sum(detection => groups.times_in(detection.cells, cell))
      == if is_above { 1 } else { 0 }
  }
}

// The peak is the first of the highest cells, with that cell's reading and threshold.
pub spec fn is_peak_of(peak: Peak, cells: [Size], readings: [F64], thresholds: [F64]) -> Bool {
  cells.has(peak.cell)
    and peak.cell < min(readings.size, thresholds.size)
    and identical(peak.reading, readings[peak.cell])
    and identical(peak.threshold, thresholds[peak.cell])
    and every cell in cells {
      cell < readings.size
        and if cell < peak.cell {
          readings[cell] < peak.reading
        } else {
          readings[cell] <= peak.reading
        }
    }
}

// Each detection is in one piece, and no two of them touch.
spec fn are_whole(detections: [Detection], shape: layout.Layout) -> Bool {
  every at, detection in detections {
    groups.is_connected(shape, detection.cells) and every earlier in 0..at {
      groups.are_apart(shape, detections[earlier].cells, detection.cells)
    }
  }
}

// Each peak has its cell's row and column.
spec fn are_placed(detections: [Detection], width: Int) -> Bool {
  every detection in detections {
    Peak { cell, row, column, .. } = detection.peak
    cell == row * width + column and column < width
  }
}

// A threshold follows from its background, the multiplier and the cell's place, and is never
// under the noise floor.
spec fn Detector.threshold_by_rule(self, cell: Int, background: F64) -> F64 {
  require 0 <= cell < @edges.size()

  max(@edges.curve(cell, @multiplier).by_rule(background), @settings.noise_floor)
}

internal spec fn Detector.thresholds_by_rule(self, backgrounds: [F64]) -> [F64] {
  range_list(0, min(backgrounds.size, @edges.size()))
    .map(cell => @threshold_by_rule(cell, backgrounds[cell]))
}

// Only a ranked detector scales its clutter and its floor.
spec fn Detector.factors_by_rule(self, cell: Int) -> Factors {
  require 0 <= cell < @edges.size()

  unscaled = Factors { clutter: 1.0, floor: 1.0 }
  if @settings.method is :average { return unscaled }
  scales = @scales else return unscaled
  :power(edges) = @edges else return unscaled
  scales[cell].factors(@pasts.at(cell), @multiplier, edges[cell])
}

// The background that the noise floor gives a cell.
internal spec fn Detector.floor_by_rule(self, cell: Int) -> F64 {
  require 0 <= cell < @edges.size()

  @settings.noise_floor * @factors_by_rule(cell).floor
}

// Each cell has learned from its own reading, and from whether that was above its threshold.
spec fn Detector.has_learned_frame(
  self,
  before: Detector,
  frame: [F64],
  thresholds: [F64],
) -> Bool {
  rule = before.settings.clutter else return true
  cells = before.edges.size()
  @pasts.size() == cells
    and frame.size == cells
    and thresholds.size == cells
    and every cell in 0..cells {
      frame[cell] >= 0.0
        and @has_learned_sample(
          before,
          cell,
          rule,
          before.sample_by_rule(cell, frame[cell], thresholds[cell]),
        )
    }
}

spec fn Detector.has_learned_sample(
  self,
  before: Detector,
  cell: Int,
  rule: Clutter,
  sample: Sample,
) -> Bool {
  require 0 <= cell < min(@pasts.size(), before.pasts.size())

  (now, was) = (@pasts.at(cell), before.pasts.at(cell))
  is_learned = clutter.is_learned(now, was, rule, sample)
  clutter.follows_frame(now, was, rule, sample)
    and (@scales is none or clutter.variation_follows(now, was, rule, sample.reading, is_learned))
}

// The report's alarms have been learned, and no other readings.
spec fn Detector.has_learned_alarms(self, before: Detector, report: Report) -> Bool {
  rule = before.settings.clutter else return true
  cells = before.edges.size()
  @pasts.size() == cells
    and report.readings.size == cells
    and every cell, reading in report.readings {
      (now, was) = (@pasts.at(cell), before.pasts.at(cell))
      is_alarm = reading > report.thresholds[cell]
      clutter.follows_confirmation(now, was, rule, reading, is_alarm)
        and (@scales is none or clutter.variation_follows(now, was, rule, reading, is_alarm))
    }
}

// What a cell learns from.
internal spec fn Detector.sample_by_rule(
  self,
  cell: Int,
  reading: clutter.Reading,
  threshold: F64,
) -> Sample {
  require 0 <= cell < @edges.size()

  Sample {
    reading,
    is_alarm: reading > threshold,
    curve: @edges.curve(cell, @multiplier),
    scale: @factors_by_rule(cell).clutter,
    noise_floor: @floor_by_rule(cell),
  }
}

// No cell has a lower threshold than in the other detector, on the same background.
spec fn Detector.is_as_strict_as(self, other: Detector) -> Bool {
  opaque
  @edges.size() == other.edges.size() and every cell in 0..@edges.size() {
    every background: F64 {
      if background >= 0.0 {
        @threshold_by_rule(cell, background) >= other.threshold_by_rule(cell, background)
      }
    }
  }
}

proof fn higher_is_stricter(high: Detector, low: Detector) {
  about high.is_as_strict_as(low)

  require identical(high.edges, low.edges), high.multiplier >= low.multiplier
  require identical(high.settings, low.settings)

  claim high.is_as_strict_as(low)

  prove every cell in 0..low.edges.size() {
    every background: F64 {
      if background >= 0.0 {
        high.threshold_by_rule(cell, background) >= low.threshold_by_rule(cell, background)
      }
    }
  } by {
    curve.multiplier_raises(low.edges, cell, background, low.multiplier, high.multiplier)
  }
}

spec fn cells_above(readings: [F64], thresholds: [F64]) -> Int {
  range_list(0, min(readings.size, thresholds.size))
    .count(cell => readings[cell] > thresholds[cell])
}

// The terms that cfar.stet's claims use. They're written apart from the code, so that a slip in the
// code doesn't change them too.
part of cfar

// Every cell above its threshold is listed exactly once, and nothing else is listed.
pub spec fn covers_alarms(detections: [Detection], readings: [F64], thresholds: [F64]) -> Bool {
  thresholds.size == readings.size and every cell: Int {
    is_above = 0 <= cell < readings.size and readings[cell] > thresholds[cell]
    detections.sum(detection => groups.times_in(detection.cells, cell))
      == if is_above { 1 } else { 0 }
  }
}

// The peak is the first of the highest cells, with that cell's reading and threshold.
pub spec fn is_peak_of(peak: Peak, cells: [Size], readings: [F64], thresholds: [F64]) -> Bool {
  cells.has(peak.cell)
    and peak.cell < min(readings.size, thresholds.size)
    and identical(peak.reading, readings[peak.cell])
    and identical(peak.threshold, thresholds[peak.cell])
    and every cell in cells {
      cell < readings.size
        and if cell < peak.cell {
          readings[cell] < peak.reading
        } else {
          readings[cell] <= peak.reading
        }
    }
}

// Each detection is in one piece, and no two of them touch.
spec fn are_whole(detections: [Detection], shape: layout.Layout) -> Bool {
  every at, detection in detections {
    groups.is_connected(shape, detection.cells) and every earlier in 0..at {
      groups.are_apart(shape, detections[earlier].cells, detection.cells)
    }
  }
}

// Each peak has its cell's row and column.
spec fn are_placed(detections: [Detection], width: Int) -> Bool {
  every detection in detections {
    Peak { cell, row, column, .. } = detection.peak
    cell == row * width + column and column < width
  }
}

// A threshold follows from its background, the multiplier and the cell's place, and is never
// under the noise floor.
spec fn Detector.threshold_by_rule(self, cell: Int, background: F64) -> F64 {
  require 0 <= cell < @edges.size()

  max(@edges.curve(cell, @multiplier).by_rule(background), @settings.noise_floor)
}

internal spec fn Detector.thresholds_by_rule(self, backgrounds: [F64]) -> [F64] {
  range_list(0, min(backgrounds.size, @edges.size()))
    .map(cell => @threshold_by_rule(cell, backgrounds[cell]))
}

// Only a ranked detector scales its clutter.
spec fn Detector.scale_by_rule(self, cell: Int) -> F64 {
  require 0 <= cell < @edges.size()

  if @settings.method is :average or @settings.clutter is none { return 1.0 }
  :power(edges) = @edges else return 1.0
  @scales[cell].factor(@pasts[cell].level, edges[cell], multiplier.ratio(@multiplier, edges[cell]))
}

// It scales the floor as it would clutter that never varies.
internal spec fn Detector.floor_by_rule(self, cell: Int) -> F64 {
  require 0 <= cell < @edges.size()

  floor = @settings.noise_floor
  if @settings.method is :average or floor == 0.0 { return floor }
  :power(edges) = @edges else return floor
  floor * @scales[cell].when_steady(edges[cell], multiplier.ratio(@multiplier, edges[cell]))
}

// A cell's scale takes in just the readings that its level does.
spec fn Detector.scale_follows(
  self,
  was: Detector,
  cell: Int,
  reading: F64,
  is_learned: Bool,
) -> Bool {
  require 0 <= cell < was.pasts.size

  rule = was.settings.clutter else return true
  scale = was.scales.get(cell) else return true
  cell < @scales.size
    and identical(
      @scales[cell],
      if is_learned { scale.after(rule, was.pasts[cell].level, reading) } else { scale },
    )
}

// What a cell learns from.
internal spec fn Detector.sample_by_rule(
  self,
  cell: Int,
  reading: clutter.Reading,
  threshold: F64,
) -> Sample {
  require 0 <= cell < @edges.size()

  Sample {
    reading,
    is_alarm: reading > threshold,
    curve: @edges.curve(cell, @multiplier),
    scale: @scale_by_rule(cell),
    noise_floor: @floor_by_rule(cell),
  }
}

// No cell has a lower threshold than in the other detector, on the same background.
spec fn Detector.is_as_strict_as(self, other: Detector) -> Bool {
  opaque
  @edges.size() == other.edges.size() and every cell in 0..@edges.size() {
    every background: F64 {
      if background >= 0.0 {
        @threshold_by_rule(cell, background) >= other.threshold_by_rule(cell, background)
      }
    }
  }
}

proof fn higher_is_stricter(high: Detector, low: Detector) {
  about high.is_as_strict_as(low)

  require identical(high.edges, low.edges), high.multiplier >= low.multiplier
  require identical(high.settings, low.settings)

  claim high.is_as_strict_as(low)

  prove every cell in 0..low.edges.size() {
    every background: F64 {
      if background >= 0.0 {
        high.threshold_by_rule(cell, background) >= low.threshold_by_rule(cell, background)
      }
    }
  } by {
    curve.multiplier_raises(low.edges, cell, background, low.multiplier, high.multiplier)
  }
}

// No cell remembers anything.
spec fn are_blank(pasts: [Past]) -> Bool {
  every past in pasts {
    identical(past.level, 0.0)
      and past.fill == 0.0
      and past.streak == 0
      and past.rise.frames == 0
      and past.rise.lasting == 0.0
  }
}

spec fn have_learned_nothing(scales: [Scale]) -> Bool {
  every scale in scales {
    scale.swing == 0.0 and scale.last == 0.0 and scale.highs.are_blank()
  }
}

spec fn cells_above(readings: [F64], thresholds: [F64]) -> Int {
  range_list(0, min(readings.size, thresholds.size))
    .count(cell => readings[cell] > thresholds[cell])
}

// Finds small peaks on a background that varies from place to place, at a constant false alarm
// rate (CFAR).
//
// Each cell of a line or a grid gets its own threshold, which is a multiple of its background, or
// for counts, its background plus a margin. Readings are on a linear scale, such as power or
// counts, and not in decibels.

pub module

// A monitor runs unattended, so no settings and no frame may stop it.
must not panic
must terminate

part detector/thresholds, detector/peaks, detector/learning, detector/correction, rules

import ./inner/calibration { Calibration }
import ./inner/clutter { Sample }
import ./inner/curve { Edges }
import ./inner/groups
import ./inner/layout
import ./inner/multiplier
import ./inner/neighborhood
import ./inner/pasts { Pasts }
import ./inner/poisson
import ./inner/scale { Factors, Scale }
import ./inner/settings

pub type Axis = layout.Axis
pub type BadSettings = settings.BadSettings
pub type Clutter = clutter.Clutter
pub type Method = neighborhood.Method
pub type Multiplier = multiplier.Multiplier
pub type Noise = settings.Noise
pub type Settings = settings.Settings

// A whole frame of such readings can be added up without overflow.
pub const max_reading = 1e290

pub type BadFrame = wrong_size(Int) | bad_reading(Int)

pub BadFrame is Shown {
  fn text(self) -> Text {
    match self {
      :wrong_size(expected) => "the frame should have {expected} readings"
      :bad_reading(cell) => "the reading in cell {cell} isn't a number from 0 to {max_reading}"
    }
  }
}

// A group of touching cells that are above their thresholds. A cell is a position in the frame,
// which on a grid is `row * columns + column`.
pub data Detection { cells: List<Size>, peak: Peak }

// The cell of a detection that has the highest reading, or the first of those that tie.
pub data Peak { cell: Size, row: Size, column: Size, reading: F64, threshold: F64 }

// What was found in one frame, and why. The readings, neighborhoods, backgrounds and thresholds
// each have an item for every cell.
pub type Report {
  // These are in order of their first cells.
  pub readonly detections: List<Detection>,
  pub readonly readings: List<F64>,

  // The estimate from the cell's training cells alone.
  pub readonly neighborhoods: List<F64>,

  // The greatest of the neighborhood, the cell's clutter and the noise floor. A detector that ranks
  // scales the last two to suit its quantile.
  pub readonly backgrounds: List<F64>,
  pub readonly thresholds: List<F64>,

  // What correction needs to know of the memory as it was, however late this is confirmed.
  // detector/correction.stet explains both.
  is_warm_up: Bool,
  is_unlearned_clutter: List<Bool>,
}
  claim @thresholds.size == @readings.size and @backgrounds.size == @readings.size
  claim @is_unlearned_clutter.size == @readings.size
  claim covers_alarms(@detections, @readings, @thresholds)
  claim every detection in @detections {
    is_peak_of(detection.peak, detection.cells, @readings, @thresholds)
  }
  // A reading at or below its background is never an alarm.
  claim every cell, reading in @readings {
    if reading > @thresholds[cell] { reading > @backgrounds[cell] }
  }

pub Report is Equal

// The number of cells that are above their thresholds.
pub fn Report.alarm_count(self) -> Int { count_alarms(@readings, @thresholds, _ => true) }

pub type Detector {
  pub readonly settings: Settings,

  // A threshold is this many times its cell's background, with an adjustment near an edge. For
  // counts, a threshold's margin is its starting size times this less 1.
  pub readonly multiplier: Multiplier,
  internal readonly shape: layout.Layout,
  internal readonly edges: Edges,
  internal readonly scales: List<Scale>?,
  internal readonly pasts: Pasts,

  // How many more frames a blank memory needs, before anything can have lasted.
  internal readonly warm_up_frames_left: Size,
}
  claim 0.0 < @settings.false_alarm_rate < 1.0 and @settings.noise_floor >= 0.0
  claim if @settings.clutter is some(rule) { rule.memory > 0 }
  claim @edges.size() == @settings.rows.cells * @settings.columns.cells
  claim @pasts.size() == @edges.size()
  claim @shape.rows == @settings.rows and @shape.columns == @settings.columns
  claim @shape.trains_every_cell()
  claim calibration.are_edges(@edges, @shape, @settings)
  claim calibration.are_scales(@scales, @edges, @settings)
  claim (@pasts is :whole(_)) == (@scales is not none)
  claim if @settings.clutter is none { @pasts.are_blank() }
  claim (@edges is :counts(_)) == (@settings.noise is :counts)
  claim if @settings.noise is :counts { @settings.method is :average and @multiplier >= 2.0 }
  // Only a confirmed frame moves the multiplier, and nothing changes the settings.
  claim every method except [confirm_empty] { identical(@multiplier, old @multiplier) }
  claim every method {
    identical(self, Detector {
      ..old self,
      multiplier: @multiplier,
      pasts: @pasts,
      warm_up_frames_left: @warm_up_frames_left,
    })
  }

pub fn Detector.new(chosen: Settings) -> Detector fails BadSettings {
  claim if succeeds {
    identical(result.settings, chosen) and result.pasts.are_blank()
  }

  claim if succeeds and chosen.first_multiplier is some(first) {
    identical(result.multiplier, first)
  }

  claim if succeeds and chosen.noise is :counts and chosen.first_multiplier is none {
    result.multiplier == 2.0
  }

  settings.check(chosen)
  shape = layout.Layout { rows: chosen.rows, columns: chosen.columns }
  textbook = Calibration.new(shape, chosen)
  Detector {
    settings: chosen,
    multiplier: chosen.first_multiplier else textbook.multiplier,
    shape,
    edges: textbook.edges,
    pasts: Pasts.new(shape.cell_count(), keeps_variation: textbook.scales is not none),
    scales: textbook.scales,
    warm_up_frames_left: chosen.clutter?.persistence else 0,
  }
}

// Finds the peaks in the next frame, and learns its clutter. A grid's readings go a row at a time.
pub fn Detector.detect(edit self, frame: [F64]) -> Report fails BadFrame {
  claim fails == (frame.size != old @edges.size() or not frame.all(x => 0.0 <= x <= 1e290))
  claim if fails { identical(self, old self) }
  claim identical(self, Detector {
    ..old self,
    pasts: @pasts,
    warm_up_frames_left: @warm_up_frames_left,
  })

  claim if @settings.clutter is none { identical(@pasts, old @pasts) }
  claim if succeeds { identical(result.readings, frame) }
  claim if succeeds { are_whole(result.detections, @shape) }
  claim if succeeds { are_placed(result.detections, @settings.columns.cells) }

  // proved.stet builds on this to show that a cell has no part in its own estimate.
  claim if succeeds {
    identical(result.neighborhoods, neighborhood.estimates(@shape, @settings.method, frame))
  }

  // A background is the greatest of three, and the clutter is as it was before this frame.
  claim if succeeds {
    every cell, background in result.backgrounds {
      estimate = result.neighborhoods[cell]
      remembered = (old @pasts).at(cell).level * (old self).factors_by_rule(cell).clutter
      identical(background, max(max(estimate, remembered), (old self).floor_by_rule(cell)))
    }
  }

  claim if succeeds {
    identical(result.thresholds, @thresholds_by_rule(result.backgrounds))
  }

  // A reading at or under the noise floor is never an alarm.
  claim if succeeds {
    every threshold in result.thresholds { not (threshold < @settings.noise_floor) }
  }

  // A lone count is never an alarm.
  claim if succeeds and @settings.noise is :counts {
    every threshold in result.thresholds { not (threshold < 1.0) }
  }

  // Each cell learns from its own reading, and from whether that was reported.
  claim if succeeds { @has_learned_frame(old self, frame, result.thresholds) }

  cell_count = @edges.size()
  if frame.size != cell_count { fail :wrong_size(cell_count) }
  if frame.find_where(reading => not (0.0 <= reading <= max_reading)) is some(cell) {
    fail :bad_reading(cell)
  }

  neighborhoods = neighborhood.estimates(@shape, @settings.method, frame)
  backgrounds = List.filled_by(
    cell_count,
    cell => @background(cell, neighborhoods[cell], @pasts.at(cell).level),
  )
  thresholds = @thresholds(backgrounds)
  detections = detections_in(@shape, frame, thresholds)
  is_unlearned_clutter = @mark_unlearned_clutter(detections, neighborhoods, frame)

  // Each call is compiled by itself, so that power doesn't pay for counts, nor averaging for
  // scales. The optimizer doesn't know that the last two tests agree, so it's given both.
  match (@edges is :power(_), @scales is not none, @pasts is :whole(_)) {
    (true, true, true) => @remember(frame, thresholds)
    (true, false, false) => @remember(frame, thresholds)
    (false, false, false) => @remember(frame, thresholds)
    else => never
  }

  is_warm_up = @warm_up_frames_left > 0
  if is_warm_up { @warm_up_frames_left -= 1 }

  Report {
    detections,
    readings: frame,
    neighborhoods,
    backgrounds,
    thresholds,
    is_warm_up,
    is_unlearned_clutter,
  }
}

// Says that there was nothing to find in the frame of an earlier report. The multiplier takes a
// step toward the chosen false alarm rate, and the frame's alarms are learned as clutter. An alarm
// that a full memory would have stopped doesn't raise the multiplier, so there's no need to wait.
// With power, a frame of zeros is from a dead sensor, and doesn't move it.
//
// Confirm empty frames whether or not they had alarms, or the multiplier will only ever rise.
pub fn Detector.confirm_empty(edit self, report: Report) fails BadFrame {
  spec tolerable = old @settings.false_alarm_rate * F64(report.readings.size)
  spec alarms_then = cells_above(report.readings, report.thresholds)
  spec alarms_now = cells_above(report.readings, (old self).thresholds_by_rule(report.backgrounds))

  claim fails == (report.readings.size != old @edges.size())
  claim if fails { identical(self, old self) }

  // Too many alarms never lower the multiplier, and only too many can raise it.
  claim if F64(alarms_then) > tolerable { @multiplier >= old @multiplier }
  claim if succeeds and F64(alarms_now) > tolerable { @multiplier >= old @multiplier }
  claim if succeeds and F64(alarms_now) <= tolerable { @multiplier <= old @multiplier }

  // Nor do they make any cell quicker to raise an alarm, whatever its background.
  claim if F64(alarms_then) > tolerable { @is_as_strict_as(old self) }

  // No frame can blind the detector, or flood it with alarms, by moving the multiplier far.
  claim 0.49 * old @multiplier <= @multiplier <= 2.01 * old @multiplier

  // In steady noise the multiplier is just above 1, and it's the margin that mustn't move far.
  claim 0.49 * (old @multiplier - 1.0) <= @multiplier - 1.0 <= 2.01 * (old @multiplier - 1.0)

  // It stays as it is until there has been time to tell clutter from noise.
  claim if report.is_warm_up { identical(@multiplier, old @multiplier) }

  // A frame with no power in it says nothing about the noise.
  claim if @settings.noise is :power(_) and report.readings.all(reading => reading == 0.0) {
    identical(@multiplier, old @multiplier)
  }

  // The readings that were reported are learned, and no others.
  claim if succeeds { @has_learned_alarms(old self, report) }

  if report.readings.size != @edges.size() { fail :wrong_size(@edges.size()) }

  if @shows_noise(report) { @multiplier = @multiplier_after(report) }
  @remember_alarms(report)
}

// How many cells of an empty frame may raise an alarm, on average. Any more are too many.
pub fn Detector.allowed_alarms(self) -> F64 { @settings.false_alarm_rate * F64(@edges.size()) }

// Forgets every cell's past, as after the sensor has been moved or retuned. The multiplier stays.
pub fn Detector.forget_clutter(edit self) {
  claim identical(@multiplier, old @multiplier)
  claim @pasts.are_blank()

  @pasts.forget()
  @warm_up_frames_left = @settings.clutter?.persistence else 0
}

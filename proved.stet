// Laws about more than one call. This file is only here for its proofs, and users can't import it.
import ./cfar { Detector, Report, Settings }
import ./inner/clutter
import ./inner/curve
import ./inner/layout { differ_only_near, is_turned }
import ./inner/neighborhood

// A cell never contributes to its own neighborhood estimate. Whatever it and its guard cells read,
// in this frame or the next, the estimate is the same to the last bit.
pub fn estimate_twice(edit detector: Detector, a: [F64], b: [F64], cell: Size) -> (F64, F64) {
  require cell < a.size
  spec shape = old detector.shape
  spec row = cell / shape.columns.cells
  spec column = cell % shape.columns.cells
  claim if succeeds and differ_only_near(shape, a, b, row, column) { identical(result.0, result.1) }

  first = detector.detect(a)
  second = detector.detect(b)
  prove if differ_only_near(shape, a, b, row, column) {
    identical(first.neighborhoods[cell], second.neighborhoods[cell])
  } by {
    layout.guard_is_ignored(shape, a, b, row, column)
    neighborhood.same_estimate(shape, detector.settings.method, a, b, cell, cell)
  }

  (first.neighborhoods[cell], second.neighborhoods[cell])
}

// It doesn't matter where a seam falls. If a frame is turned, so that `cell` goes to `moved`, its
// estimate goes with it, to the last bit. With the memory off, so does its threshold.
pub fn detect_turned(
  edit detector: Detector,
  frame: [F64],
  turned: [F64],
  cell: Size,
  moved: Size,
) -> (Report, Report) {
  require cell < frame.size, moved < turned.size
  spec shape = old detector.shape
  spec from = shape.spot(frame, cell)
  spec to = shape.spot(turned, moved)
  spec down = (to.row - from.row).floor_mod(shape.rows.cells)
  spec across = (to.column - from.column).floor_mod(shape.columns.cells)
  claim if succeeds and is_turned(shape, frame, turned, down, across) {
    identical(result.0.neighborhoods[cell], result.1.neighborhoods[moved])
  }

  claim if succeeds
      and is_turned(shape, frame, turned, down, across)
      and detector.settings.clutter is none {
    identical(result.0.thresholds[cell], result.1.thresholds[moved])
  }

  first = detector.detect(frame)
  second = detector.detect(turned)
  prove if is_turned(shape, frame, turned, down, across) {
    identical(first.neighborhoods[cell], second.neighborhoods[moved])
      and shape.training_areas()[cell] == shape.training_areas()[moved]
  } by {
    layout.turn_is_ignored(shape, from, to, down, across)
    neighborhood.same_estimate(shape, detector.settings.method, frame, turned, cell, moved)
  }

  prove if is_turned(shape, frame, turned, down, across) {
    identical(
      detector.edges.curve(cell, detector.multiplier),
      detector.edges.curve(moved, detector.multiplier),
    )
  }

  prove if is_turned(shape, frame, turned, down, across) {
    identical(detector.floor_by_rule(cell), detector.floor_by_rule(moved))
  }

  prove if detector.settings.clutter is none {
    identical(detector.pasts.at(cell), detector.pasts.at(moved))
  }

  prove if is_turned(shape, frame, turned, down, across) and detector.settings.clutter is none {
    identical(first.backgrounds[cell], second.backgrounds[moved])
  }

  (first, second)
}

// A detector that carries on from a saved multiplier sets the same thresholds as the one that saved
// it, on any backgrounds, even at the edges.
pub fn carry_on(saved: Detector, backgrounds: [F64]) -> Detector {
  claim if succeeds {
    identical(result.thresholds_by_rule(backgrounds), saved.thresholds_by_rule(backgrounds))
  }

  resumed = Detector.new(Settings { ..saved.settings, first_multiplier: saved.multiplier })
  prove identical(resumed.edges, saved.edges)
  resumed
}

// Whatever frames and confirmations a counter has been through, no threshold is under the one that
// a new counter, with no first multiplier, would set on the same background.
pub fn thresholds_when_used_and_new(used: Detector, cell: Size, background: F64) -> (F64, F64) {
  require used.settings.noise is :counts, cell < used.edges.size(), background >= 0.0
  claim if succeeds { result.0 >= result.1 }

  fresh = Detector.new(Settings { ..used.settings, first_multiplier: none })

  // Their starting margins are the same, so only their multipliers differ.
  prove identical(fresh.edges, used.edges)
  proof curve.multiplier_raises(used.edges, cell, background, fresh.multiplier, used.multiplier)
  (used.threshold(cell, background), fresh.threshold(cell, background))
}

// The memory can only raise a threshold above what the neighborhood and the floor alone would give.
pub fn thresholds_with_and_without_clutter(
  edit detector: Detector,
  frame: [F64],
  cell: Size,
) -> (F64, F64) {
  require cell < frame.size
  claim if succeeds { not (result.0 < result.1) }

  report = detector.detect(frame)
  floor = detector.settings.noise_floor * detector.factors(cell).floor
  alone = max(report.neighborhoods[cell], floor)
  proof curve.background_raises(
    detector.edges.curve(cell, detector.multiplier),
    alone,
    report.backgrounds[cell],
  )
  (report.thresholds[cell], detector.threshold(cell, alone))
}

// A passing peak doesn't hide the next one. Once it has gone, its cell's threshold is just what it
// would have been if the frames that reported it had never come.
pub fn thresholds_after_peak(
  edit detector: Detector,
  before: [F64],
  during: [List<F64>],
  next: [F64],
  cell: Size,
) -> (F64, F64)? {
  require cell < before.size
  claim if succeeds and result is some((with_peak, without)) { identical(with_peak, without) }

  rule = try detector.settings.clutter
  if during.size >= rule.persistence { return none }
  if is_alarm(detector.detect(before), cell) { return none }

  var undisturbed = copy detector
  for count, frame in during {
    invariant detector.pasts.at(cell).streak == count
    invariant identical(detector.pasts.at(cell).level, undisturbed.pasts.at(cell).level)
    invariant identical(detector.pasts.at(cell).variation, undisturbed.pasts.at(cell).variation)

    if not is_alarm(detector.detect(frame), cell) { return none }
  }

  (detector.detect(next).thresholds[cell], undisturbed.detect(next).thresholds[cell])
}

// Nor does a short burst, whether or not it's reported, and whatever came before it. A burst is
// above the thresholds for the cell's reading just before it, for its clutter and for the floor.
// A ranked detector scales all three.
pub fn thresholds_after_burst(
  edit detector: Detector,
  before: [F64],
  during: [List<F64>],
  next: [F64],
  cell: Size,
) -> (F64, F64)? {
  require cell < before.size
  claim if succeeds and result is some((with_burst, without)) { identical(with_burst, without) }

  rule = try detector.settings.clutter
  if during.size >= rule.persistence { return none }
  _ = detector.detect(before)

  var undisturbed = copy detector
  for count, frame in during {
    invariant identical(detector.pasts.at(cell).level, undisturbed.pasts.at(cell).level)
    invariant identical(detector.pasts.at(cell).variation, undisturbed.pasts.at(cell).variation)

    // Nothing higher than the reading before the burst has lasted yet.
    invariant detector.pasts.at(cell).rise.goes_back_to(before[cell], count)

    spec was = detector
    report = detector.detect(frame)
    reading = report.readings[cell]
    scale = undisturbed.factors(cell).clutter
    floor = undisturbed.settings.noise_floor * undisturbed.factors(cell).floor
    is_burst = reading > undisturbed.threshold(cell, before[cell] * scale)
      and reading > undisturbed.threshold(cell, undisturbed.pasts.at(cell).level * scale)
      and reading > undisturbed.threshold(cell, floor)
    if not is_burst { return none }

    spec sample = was.sample_by_rule(cell, reading, report.thresholds[cell])
    proof clutter.burst_is_sudden(
      detector.pasts.at(cell),
      was.pasts.at(cell),
      rule,
      sample,
      before[cell],
      count,
    )
  }

  (detector.detect(next).thresholds[cell], undisturbed.detect(next).thresholds[cell])
}

fn is_alarm(report: Report, cell: Size) -> Bool { report.readings[cell] > report.thresholds[cell] }

// A detector that's told that its readings are counts.
import cfar { BadSettings, Detector, Settings }
import random
import ./frames { counts, found, marked }
import ./trials { alarms_by_cell, grid_of_5_by_6 }

fn counter(cells: Size = 256) -> Settings {
  Settings { ..Settings.line(cells, 1e-3), noise: :counts }
}

fn without_memory() -> Settings { Settings { ..counter(), clutter: none } }

fn is_reported(reading: F64, among: F64) -> Bool {
  var detector = Detector.new(without_memory()), frame = List.filled(256, among)
  frame[100] = reading
  found(detector.detect(frame)).has([100])
}

test "the margin grows about as the background's square root" {
  expect not is_reported(1.0, among: 0.0) and is_reported(4.0, among: 0.0)
  expect not is_reported(130.0, among: 100.0) and is_reported(137.0, among: 100.0)
  expect not is_reported(10_300.0, among: 10_000.0) and is_reported(10_330.0, among: 10_000.0)
  expect not is_reported(1e14 + 3e7, among: 1e14) and is_reported(1e14 + 3.3e7, among: 1e14)
}

test "a flat frame raises no alarm, and no threshold is under 1" {
  rate = each(5e-324, 1e-3, 0.9999999999999999)
  shape = each(Settings.line(256, rate), Settings.grid(16, 16, rate))
  var detector = Detector.new(Settings { ..shape, noise: :counts, clutter: none })
  for level in [0.0, -0.0, 5e-324, 0.1]
      + List.filled_by(291, power => (10.0).powi(power) / 3.0)
      + [1e40, 1e290] {
    report = detector.detect(List.filled(256, level))
    expect report.alarm_count() == 0
    expect report.thresholds.all(threshold => threshold >= 1.0 and threshold.is_finite())
  }
}

test "at a steady mean, the rate is near or under the chosen one" {
  set_time_limit(120s)
  (mean, least) = each((0.05, 0.0), (2.0, 0.0002), (100.0, 0.0007), (10_000.0, 0.0007))
  var detector = Detector.new(without_memory()), rng = random.new(1), alarms = 0
  for _ in 0..4000 {
    alarms += detector.detect(counts(edit rng, List.filled(256, mean))).alarm_count()
  }

  expect least <= F64(alarms) / (256.0 * 4000.0) <= 0.0013
}

test "each cell of a grid allows for its own number of training cells" {
  set_time_limit(120s)
  settings = Settings { ..grid_of_5_by_6(0.01), noise: :counts }
  var rng = random.new(2)
  alarms = alarms_by_cell(settings, 40_000, () => counts(edit rng, List.filled(30, 10_000.0)))

  // Each cell should have nearly 400, with a standard deviation of 20.
  for count in alarms { expect 325 <= count <= 465 }
}

test "a noise floor still applies" {
  var floored = Detector.new(Settings { ..counter(), noise_floor: 50.0 })
  var bare = Detector.new(counter())
  expect floored.detect(List.filled(256, 0.0)).thresholds
    == bare.detect(List.filled(256, 50.0)).thresholds
}

test "each margin is its starting size times the multiplier less 1" {
  var fresh = Detector.new(counter())
  var wider = Detector.new(Settings { ..counter(), first_multiplier: 4.5 })
  expect fresh.multiplier == 2.0

  frame = List.filled_by(256, cell => if cell < 50 { 0.0 } else { F64(cell) / 3.0 })
  (first, widened) = (fresh.detect(frame), wider.detect(frame).thresholds)
  for cell, background in first.backgrounds {
    expect ((widened[cell] - background) / (first.thresholds[cell] - background)).is_near(3.5, 1e-9)
  }
}

test "a first multiplier of 2 answers just as none does" {
  var given = Detector.new(Settings { ..counter(), first_multiplier: 2.0 })
  var plain = Detector.new(counter()), rng = random.new(3)
  for _ in 0..50 {
    frame = counts(edit rng, List.filled(256, 7.0))
    expect given.detect(frame).thresholds == plain.detect(frame).thresholds
  }
}

test "ranking, and a first multiplier under 2, are refused" {
  expect Detector.new(Settings { ..counter(), method: :ranked(0.5) }) fails :ranked_counts
  expect Detector.new(Settings {
    ..counter(),
    first_multiplier: 1.9,
  }) fails :first_multiplier_too_low

  expect Detector.new(counter(5)) fails :no_training_cells(2)
  expect "{BadSettings.first_multiplier_too_low}"
    == "with counts, the first multiplier has to be at least 2"
}

test "with the memory on, the rate holds all along a background that rises" {
  set_time_limit(120s)
  means = List.filled_by(128, cell => 2.0 * (50.0).pow(F64(cell) / 127.0))
  var detector = Detector.new(counter(128)), rng = random.new(4), alarms = [0; 4]
  for frame_number in 0..12_000 {
    report = detector.detect(counts(edit rng, means))
    if frame_number >= 500 {
      for cell in found(report).join([]) { alarms[cell / 32] += 1 }
    }
  }

  for count in alarms { expect 0.00005 <= F64(count) / (32.0 * 11_500.0) <= 0.0013 }
}

test "hot cells are reported at first, and then become clutter" {
  set_time_limit(120s)
  means = List.filled_by(256, cell => if marked.has(cell) { 500.0 } else { 2.0 })
  var detector = Detector.new(counter()), rng = random.new(5), alarms = 0
  for frame_number in 0..2000 {
    report = detector.detect(counts(edit rng, means))
    reported = marked.count(cell => report.readings[cell] > report.thresholds[cell])
    if frame_number < 8 { expect reported == marked.size }
    if frame_number >= 500 { alarms += reported }
  }

  expect F64(alarms) / F64(marked.size * 1500) <= 0.01
}

// Ten standard deviations is far less than twice the background.
test "a burst that's too wide to raise an alarm is judged by the counter's own margin" {
  var detector = Detector.new(counter())
  flat = List.filled(256, 10_000.0)
  for _ in 0..500 { _ = detector.detect(flat) }
  var undisturbed = copy detector
  for _ in 0..7 {
    expect detector.detect(List.filled(256, 11_000.0)).alarm_count() == 0
  }

  expect detector.detect(flat).thresholds == undisturbed.detect(flat).thresholds
}

test "confirming leaves the multiplier at 2 among zeros, and raises it for particles in pairs" {
  set_time_limit(120s)
  var detector = Detector.new(counter()), rng = random.new(6), alarms = 0
  for _ in 0..1000 {
    detector.confirm_empty(detector.detect(List.filled(256, 0.0)))
  }

  expect detector.multiplier == 2.0

  for frame_number in 0..4000 {
    report = detector.detect(counts(edit rng, List.filled(256, 10.0)).map(pairs => 2.0 * pairs))
    detector.confirm_empty(report)
    if frame_number >= 1000 { alarms += report.alarm_count() }
  }

  expect 0.0007 <= F64(alarms) / (256.0 * 3000.0) <= 0.0013
  expect detector.multiplier > 2.0
}

test "alarms on a background of 0 raise the multiplier, and it comes back no further than 2" {
  var detector = Detector.new(without_memory())
  clump = List.filled_by(256, cell => if cell == 100 { 10.0 } else { 0.0 })
  first = detector.detect(clump)
  expect first.backgrounds[100] == 0.0 and first.alarm_count() == 1
  for _ in 0..300 { detector.confirm_empty(detector.detect(clump)) }
  expect detector.multiplier > 5.0

  for _ in 0..1000 {
    detector.confirm_empty(detector.detect(List.filled(256, 0.0)))
  }

  expect detector.detect(clump).thresholds == first.thresholds
}

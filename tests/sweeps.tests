// A detector that's told how many sweeps each reading is the mean of.
import cfar { Detector, Method, Settings }
import random
import ./frames { averaged_noise, flat_with, found }
import ./trials { alarms_by_cell, grid_of_5_by_6, marked_share }

const methods: List<Method> = [:average, :ranked(0.25), :ranked(0.5), :ranked(0.75), :ranked(1.0)]

fn line_of(sweeps: F64, method: Method, rate: F64 = 1e-3) -> Settings {
  Settings { ..Settings.line(256, rate), noise: :power(sweeps), method }
}

// The thresholds in the middle of the line and at its end, when every cell reads 1.
fn first_thresholds(sweeps: F64, method: Method) -> (Text, Text) {
  var detector = Detector.new(line_of(sweeps, method, 1e-6))
  thresholds = detector.detect(flat_with(256, [])).thresholds
  (thresholds[100].to_fixed(3), thresholds[0].to_fixed(3))
}

test "the first thresholds suit the number of sweeps" {
  expect first_thresholds(16.0, :average) == ("2.736", "2.810")
  expect first_thresholds(16.0, :ranked(0.5)) == ("2.864", "3.014")
  expect first_thresholds(2.5, :average).0 == "7.965"
  expect first_thresholds(10_000.0, :average).0 == "1.049"
  expect first_thresholds(1.0, :average).0 == "17.278"
}

test "with the memory off, 16 sweeps raise alarms at the chosen rate" {
  set_time_limit(120s)
  var detector = Detector.new(Settings { ..line_of(16.0, each(methods)), clutter: none })
  var rng = random.new(1), alarms = 0
  for frame_number in 0..4000 {
    report = detector.detect(averaged_noise(edit rng, 256, 16.0))
    if frame_number >= 500 { alarms += report.alarm_count() }
  }

  expect 0.0008 <= F64(alarms) / (256.0 * 3500.0) <= 0.0012
}

test "any number of sweeps gives the chosen rate all over a grid, even in its corners" {
  set_time_limit(120s)
  sweeps = each(2.5, 10_000.0)
  method = each(Method.average, Method.ranked(0.75))
  settings = Settings { ..grid_of_5_by_6(0.02), noise: :power(sweeps), method }
  var rng = random.new(1)
  alarms = alarms_by_cell(settings, 20_000, () => averaged_noise(edit rng, 30, sweeps))

  // Each cell should have 400, with a standard deviation of 20, and so 110 for all of them.
  for count in alarms { expect 330 <= count <= 470 }
  expect 11_600 <= alarms.sum() <= 12_400
}

test "a number of sweeps that's out of range is refused" {
  sweeps = each(0.5, 10_001.0, F64.nan(), F64.infinity(), -1.0)
  expect Detector.new(line_of(sweeps, :average)) fails :bad_sweeps
  expect "{cfar.BadSettings.bad_sweeps}" == "the number of sweeps has to be from 1 to 10000"
}

test "a rate that needs too great a multiplier is refused" {
  settings = Settings { ..Settings.line(6, 5e-324), method: each(methods) }
  expect Detector.new(Settings { ..settings, noise: :power(1.5) }) fails :rate_too_low
  expect Detector.new(Settings { ..settings, noise: :power(10_000.0) }).multiplier < 2.0
}

test "clutter that fluctuates like the noise raises an alarm in at most one frame of a hundred" {
  set_time_limit(120s)
  settings = line_of(each(2.5, 16.0, 10_000.0), each(methods))
  expect marked_share(settings, seed: 2, period: 1, mark: reading => reading * 1000.0) <= 0.01
}

// Each peak is 6 standard deviations high.
test "the memory misses few of the plain peaks that are found without it" {
  set_time_limit(120s)
  (sweeps, peak) = each((16.0, 1.5), (10_000.0, 0.06))
  settings = line_of(sweeps, each(methods))
  without =
    marked_share(Settings { ..settings, clutter: none }, seed: 2, period: 20, mark: x => x + peak)
  expect without >= 0.8
  expect marked_share(settings, seed: 2, period: 20, mark: x => x + peak) >= without - 0.1
}

test "steady clutter stops being reported, however narrow the margin" {
  var detector = Detector.new(line_of(each(16.0, 10_000.0), each(methods)))
  reports =
    List.filled_by(400, _ => found(detector.detect(flat_with(256, [(50, 100.0)]))).has([50]))
  expect not reports[..8].has(false) and not reports[300..].has(true)
}

test "a detector that has forgotten its clutter answers like a new one" {
  var used = Detector.new(line_of(16.0, each(methods))), rng = random.new(3)
  var fresh = copy used
  for _ in 0..50 { _ = used.detect(averaged_noise(edit rng, 256, 16.0)) }
  used.forget_clutter()
  for _ in 0..150 {
    frame = averaged_noise(edit rng, 256, 16.0)
    expect used.detect(frame).thresholds == fresh.detect(frame).thresholds
  }
}

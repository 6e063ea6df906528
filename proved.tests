// A law would hold trivially if no call could meet its conditions.
import ./cfar { Axis, Method }

fn with_peak(reading: F64) -> List<F64> {
  List.filled_by(100, cell => if cell == 50 { reading } else { 1.0 })
}

test "a real peak meets the conditions of each law" {
  var detector = Detector.new(Settings { ..Settings.line(100, 1e-3), first_multiplier: 9.0 })
  (flat, peak) = (with_peak(1.0), with_peak(1e200))
  expect estimate_twice(edit detector, flat, peak, 50) == (1.0, 1.0)
  expect carry_on(detector, flat).multiplier == 9.0
  expect thresholds_with_and_without_clutter(edit detector, flat, 50) == (9.0, 9.0)
  expect thresholds_after_peak(edit detector, flat, List.filled(7, peak), flat, 50) == (9.0, 9.0)

  burst = List.filled(100, 1e200)
  expect thresholds_after_burst(edit detector, flat, List.filled(7, burst), flat, 50) == (9.0, 9.0)
}

test "a turned frame meets the conditions of its law" {
  line = Settings { ..Settings.line(100, 1e-3), clutter: none, first_multiplier: 9.0 }
  var detector = Detector.new(Settings { ..line, columns: Axis { ..line.columns, wraps: true } })
  frame = with_peak(33.0)
  (first, second) = detect_turned(edit detector, frame, frame[52..] + frame[..52], 55, 3)
  expect first.thresholds[55] == 18.0 and second.thresholds[3] == 18.0
}

test "a real burst meets the law's conditions at any quantile" {
  method = Method.ranked(each(0.1, 0.5, 1.0))
  var detector = Detector.new(Settings { ..Settings.line(100, 1e-3), method })
  (flat, burst) = (with_peak(1.0), List.filled(100, 20.0))
  for _ in 0..100 { _ = detector.detect(flat) }
  expect thresholds_after_burst(edit detector, flat, List.filled(7, burst), flat, 50) is not none
}

test "a counter meets the conditions of each law" {
  var detector = Detector.new(Settings { ..Settings.line(100, 1e-3), noise: :counts })
  (flat, peak) = (with_peak(1.0), with_peak(20.0))
  for _ in 0..8 { _ = detector.detect(flat) }
  detector.confirm_empty(detector.detect(peak))
  (used, fresh) = thresholds_when_used_and_new(detector, 50, 0.0)
  expect used > fresh

  expect estimate_twice(edit detector, flat, peak, 50) == (1.0, 1.0)
  expect carry_on(detector, flat).multiplier == detector.multiplier
  expect thresholds_after_peak(edit detector, flat, List.filled(7, peak), flat, 50) is not none

  burst = List.filled(100, 20.0)
  expect thresholds_after_burst(edit detector, flat, List.filled(7, burst), flat, 50) is not none
}

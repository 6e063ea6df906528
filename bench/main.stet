// Times each method and kind of noise on a line and a grid of a million cells, with and without
// wrapping.
import cfar { Axis, Detector, Method, Noise, Settings }
import random

fn time(name: Str, settings: Settings, frame: [F64]) {
  start = Clock.monotonic()
  var detector = Detector.new(settings)
  ready = Clock.monotonic()
  report = detector.detect(frame)
  took = Clock.monotonic() - ready
  Console.print(
    "{name}, {settings.noise}, {settings.method}: {(ready - start).ms()} ms to set up, "
      + "{took.ms()} ms a frame, {report.alarm_count()} alarms"
  )
}

fn time_shapes(noise: Noise, method: Method, frame: [F64]) {
  line = Settings { ..Settings.line(1_000_000, 1e-3), noise, method }
  grid = Settings { ..Settings.grid(1000, 1000, 1e-3), noise, method }
  time("line", line, frame)
  time("wrapped line", wrapped(line), frame)
  time("grid", grid, frame)
  time("wrapped grid", wrapped(grid), frame)
}

fn wrapped(settings: Settings) -> Settings {
  Settings {
    ..settings,
    rows: Axis { ..settings.rows, wraps: true },
    columns: Axis { ..settings.columns, wraps: true },
  }
}

fn main() {
  var rng = random.new(1)
  single = List.filled_by(1_000_000, _ => -(1.0 - rng.float()).ln())

  // Counts this large are close to normal, and so is the mean of as many sweeps.
  steady = List.filled_by(1_000_000, _ => 10_000.0 + 100.0 * rng.normal())
  for method in [Method.average, Method.ranked(0.75)] {
    time_shapes(:power(1.0), method, single)
    time_shapes(:power(10_000.0), method, steady)
  }

  time_shapes(:counts, :average, steady)
}

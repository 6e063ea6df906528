// Times each method on a line and a grid of a million cells.
import cfar { Detector, Method, Settings }
import random

fn time(name: Str, settings: Settings, frame: [F64]) {
  start = Clock.monotonic()
  var detector = Detector.new(settings)
  ready = Clock.monotonic()
  report = detector.detect(frame)
  took = Clock.monotonic() - ready
  Console.print(
    "{name}, {settings.method}: {(ready - start).ms()} ms to set up, {took.ms()} ms a frame, "
      + "{report.alarm_count()} alarms"
  )
}

fn main() {
  var rng = random.new(1)
  noise = List.filled_by(1_000_000, _ => -(1.0 - rng.float()).ln())
  for method in [Method.average, Method.ranked(0.75)] {
    time("line", Settings { ..Settings.line(1_000_000, 1e-3), method }, noise)
    time("grid", Settings { ..Settings.grid(1000, 1000, 1e-3), method }, noise)
  }
}

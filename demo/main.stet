// A spectrum monitor. The noise is ten times as loud at the top of the band as at the bottom, and a
// nearby machine hums in one bin. The monitor listens to the empty band, and then goes on watch.
import cfar { Detector, Report, Settings }
import random

const bins = 72
const hum_bin = 30

// One sweep of the band, with the power of any signals added to their bins.
fn sweep(edit rng: random.Rng, signals: [(Int, F64)]) -> List<F64> {
  var powers = List.filled_by(bins, bin => {
    (10.0).pow(F64(bin) / F64(bins)) * (0.5 * rng.normal()).exp()
  })

  powers[hum_bin] += 80.0
  for (bin, power) in signals { powers[bin] += power }
  powers
}

// Draws the readings, with a taller bar for each doubling, and marks the cells that were detected.
fn show(title: Str, report: Report) {
  bars = "▁▂▃▄▅▆▇█".char_list()
  var picture = "", marks = List.filled(bins, u8(' '))
  for power in report.readings {
    picture.push_char(bars[(power.log2() + 1.0).to_int_clamped(0, 7)])
  }

  for detection in report.detections {
    for bin in detection.cells { marks[bin] = '^' }
  }

  Console.print("{title}\n{picture}\n{marks.utf8_lossy().trim_end()}")
  for detection in report.detections {
    peak = detection.peak
    Console.print(
      "  bin {peak.cell}: {peak.reading.to_fixed(1)}, over {peak.threshold.to_fixed(1)}"
    )
  }
}

fn main() {
  var rng = random.new(7)
  var detector = Detector.new(Settings { ..Settings.line(bins, 0.001), method: :ranked(0.75) })
  show("At first, the hum is news.", detector.detect(sweep(edit rng, [])))

  first_multiplier = detector.multiplier
  for _ in 0..3000 {
    report = detector.detect(sweep(edit rng, []))
    detector.confirm_empty(report)
  }

  Console.print(
    "\n3000 empty sweeps take the multiplier from {first_multiplier.to_fixed(2)} to "
      + "{detector.multiplier.to_fixed(2)}."
  )

  signals = [(8, 10.0), (55, 60.0), (56, 90.0), (57, 50.0)]
  show("Now the hum is clutter, and two signals appear.", detector.detect(sweep(edit rng, signals)))
}

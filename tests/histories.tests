// Runs small detectors through generated histories, and checks each report against the rules.
import cfar { Axis, Clutter, Detector, Method, Report, Settings }
import random
import ./frames { found }

type Few = Int where 1 <= it <= 4
type Step = detect(Int) | repeat | confirm(u8) | forget

// Readings of very different sizes, with many ties and zeros.
fn rough_frame(seed: Int, cells: Size) -> List<F64> {
  var rng = random.new(seed)
  levels = [0.0, 0.0, 1.0, 1.0, 1.0, 2.0, 30.0, 1e-300, 1e6, cfar.max_reading]
  kinds = rng.between(1, levels.size)
  List.filled_by(cells, _ => levels[rng.below(kinds)])
}

// The clutter rule as README.md words it, for one cell.
data PlainCell { level: F64 = 0.0, alarms_in_a_row: Int = 0 }

fn PlainCell.learn(edit self, memory: Int, reading: F64) {
  @level = @level * (1.0 - 1.0 / F64(memory)) + reading * (1.0 / F64(memory))
}

test "every report follows the rules, whatever came before" (
  rows: Few,
  persistence: Few,
  memory: Few,
  steps: List<Step>,
) {
  settings = Settings {
    rows: Axis { cells: rows, guard: 0, training: 1 },
    columns: Axis { cells: 7, guard: 1, training: 2 },
    false_alarm_rate: each(1e-3, 0.1),
    method: each(Method.average, Method.ranked(0.5)),
    clutter: Clutter { persistence, memory },
  }

  var detector = Detector.new(settings), reports = List<Report>(), seed = 0
  var plain = List.filled(rows * 7, PlainCell {})
  for step in steps {
    if step is :detect(next_seed) { seed = next_seed }
    match step {
      :detect(_) | :repeat => {
        report = detector.detect(rough_frame(seed, plain.size))
        for cell, reading in report.readings {
          edit past = plain[cell]
          is_alarm = reading > report.thresholds[cell]
          expect report.backgrounds[cell] == max(report.neighborhoods[cell], past.level)
          expect report.thresholds[cell] >= report.backgrounds[cell]
          expect found(report).count(cells => cells.has(cell)) == Int(is_alarm)
          past.alarms_in_a_row = if is_alarm { past.alarms_in_a_row + 1 } else { 0 }
          if not is_alarm or past.alarms_in_a_row >= persistence { past.learn(memory, reading) }
        }

        reports.push(report)
      }
      :confirm(pick) => if not reports.is_empty() {
        report = reports[Int(pick) % reports.size]
        alarms = found(report).join([])
        before = detector.multiplier
        detector.confirm_empty(report)
        if F64(alarms.size) > detector.allowed_alarms() { expect detector.multiplier >= before }
        for cell in alarms { plain[cell].learn(memory, report.readings[cell]) }
      }
      :forget => {
        detector.forget_clutter()
        plain.fill(PlainCell {})
      }
    }
  }
}

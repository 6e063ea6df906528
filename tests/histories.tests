// Runs small detectors through generated histories, and checks each report against the rules.
import cfar { Axis, Clutter, Detector, Method, Noise, Peak, Report, Settings }
import random
import ../inner/layout { Layout }
import ../inner/poisson
import ../inner/rank
import ../inner/samples { training_readings }
import ../inner/sweeps
import ../inner/single_sweep
import ./frames { found }

type Few = Int where 1 <= it <= 4
type Step = detect(Int) | repeat | confirm(u8) | forget | refused(u8)

// Readings of very different sizes, with many ties and zeros.
fn rough_frame(seed: Int, cells: Size) -> List<F64> {
  var rng = random.new(seed)
  levels = [0.0, 0.0, 1.0, 1.0, 1.0, 2.0, 30.0, 1e-300, 1e6, cfar.max_reading]
  kinds = rng.between(1, levels.size)
  List.filled_by(cells, _ => levels[rng.below(kinds)])
}

// The clutter rule as README.md words it, for one cell.
data PlainCell {
  level: F64 = 0.0,
  swing: F64 = 0.0,
  learned: List<F64> = [],
  alarms_in_a_row: Int = 0,
  high_in_a_row: Int = 0,
  readings: List<F64> = [],

  // Where in `readings` the last whole run of high ones began.
  run_start: Int? = none,
}

// Notes a reading, and says whether it's far above all that has lasted in this cell.
fn PlainCell.is_sudden(
  edit self,
  reading: F64,
  scale: F64,
  floor: F64,
  persistence: Int,
  threshold_on: fn(F64) -> F64,
) -> Bool {
  @readings.push(reading)
  is_high = reading > threshold_on(max(@level * scale, floor))
  @high_in_a_row = if is_high { @high_in_a_row + 1 } else { 0 }
  if is_high and @high_in_a_row % persistence == 0 { @run_start = @readings.size - persistence }
  start = @run_start else return is_high
  is_high and @readings[start..].any(earlier => reading > threshold_on(earlier * scale))
}

fn PlainCell.learn(edit self, memory: Int, reading: F64) {
  last = @learned.last() else 0.0
  moved = [reading - last, last - reading, @level - reading].max() else never
  @learned.push(reading)
  @swing = @swing * (1.0 - 1.0 / F64(memory)) + moved * (1.0 / F64(memory))
  @level = @level * (1.0 - 1.0 / F64(memory)) + reading * (1.0 / F64(memory))
}

fn training_counts(settings: Settings) -> List<Size> {
  layout = Layout { rows: settings.rows, columns: settings.columns }
  frame = List.filled(layout.cell_count(), 0.0)
  List.filled_by(frame.size, cell => training_readings(layout, frame, cell).size)
}

// What a ranked cell's scale follows from.
data Textbook { sweep_count: F64, for_quantile: F64, for_mean: F64 }

// This is empty for a detector that averages.
fn textbooks(settings: Settings) -> List<Textbook> {
  :ranked(quantile) = settings.method else return []
  :power(sweep_count) = settings.noise else panic("counts aren't ranked")
  (counts, rate) = (training_counts(settings), settings.false_alarm_rate)
  most = counts.max() else panic("a frame has cells")
  for_mean = if sweep_count == 1.0 {
    single_sweep.average_multiplier(most, rate)
  } else {
    sweeps.average_multiplier(sweep_count, most, rate)
  }

  counts.map(count => {
    exact = if sweep_count == 1.0 {
      single_sweep.ranked_multiplier(count, rank.rank_of(quantile, count), rate)
    } else {
      sweeps.ranked_multiplier(sweep_count, count, rank.rank_of(quantile, count), rate)
    }

    Textbook { sweep_count, for_quantile: max(exact, 1.000001), for_mean }
  })
}

// What a cell's mean is multiplied by, as NOTES.md words it.
fn PlainCell.scale(self, textbook: Textbook?, ratio: F64, memory: Int) -> F64 {
  Textbook { sweep_count, for_quantile, for_mean } = textbook else return 1.0
  full = for_mean / for_quantile
  if full > 1.0 {
    share = (@swing * sweep_count.sqrt() / @level).min_ignoring_nan(1.0)
    root = 1.0 + (full.cbrt() - 1.0) * share
    span = 16 * memory
    highest = @learned[max(@learned.size / span - 1, 0) * span..].max() else 0.0
    cubed = root * root * root
    if @level * cubed <= highest { return cubed }
    return (1.0 + 1.25 * (highest / @level - 1.0)).clamp(1.0, cubed)
  }

  1.0 / (1.0 + (1.0 / full - 1.0) * min((ratio - 1.0) / (for_quantile - 1.0), 1.0))
}

// A cell's threshold on any background, as README.md words it.
fn plain_threshold(
  detector: Detector,
  ratio: F64,
  margin: poisson.StartingMargin,
  background: F64,
) -> F64 {
  if detector.settings.noise is :power(_) { return ratio * background }
  starting = margin.base + margin.spread * background.sqrt() + 1e-9 * background
  background + starting * (detector.multiplier - 1.0)
}

// Each cell's threshold on a background of 1.
fn threshold_ratios(detector: Detector) -> List<F64> {
  settings = Settings {
    ..detector.settings,
    noise_floor: 0.0,
    first_multiplier: detector.multiplier,
  }

  var fresh = Detector.new(settings)
  fresh.detect(List.filled(settings.rows.cells * settings.columns.cells, 1.0)).thresholds
}

// The detections are in order, and each one's peak is the first of its highest readings.
fn expect_peaks(report: Report, width: Int) {
  expect found(report).is_sorted()
  for detection in report.detections {
    var cell = detection.cells[0]
    for other in detection.cells {
      if report.readings[other] > report.readings[cell] { cell = other }
    }

    (reading, threshold) = (report.readings[cell], report.thresholds[cell])
    expect detection.cells.is_sorted()
    expect detection.peak
      == Peak { cell, row: cell / width, column: cell % width, reading, threshold }
  }
}

fn expect_rules(settings: Settings, steps: [Step]) {
  Clutter { persistence, memory } = settings.clutter else panic("the memory is on")
  margins = poisson.margins(training_counts(settings), settings.false_alarm_rate)
  by_cell = textbooks(settings)
  var detector = Detector.new(settings), reports = List<Report>(), seed = 0
  var plain = List.filled(margins.size, PlainCell {}), ratios = threshold_ratios(detector)
  for step in steps {
    if step is :detect(next_seed) { seed = next_seed }
    match step {
      :detect(_) | :repeat => {
        report = detector.detect(rough_frame(seed, plain.size))
        for cell, reading in report.readings {
          edit past = plain[cell]
          is_alarm = reading > report.thresholds[cell]
          scale = past.scale(by_cell.get(cell), ratios[cell], memory)
          steady = PlainCell { level: 1.0, learned: [1.0] }
          floor = settings.noise_floor * steady.scale(by_cell.get(cell), ratios[cell], memory)
          expect report.backgrounds[cell]
            == [report.neighborhoods[cell], past.level * scale, floor].max()
          expect report.thresholds[cell] >= settings.noise_floor
          expect report.thresholds[cell] >= report.backgrounds[cell]
          expect report.thresholds[cell]
            == plain_threshold(detector, ratios[cell], margins[cell], report.backgrounds[cell])
          expect found(report).count(cells => cells.has(cell)) == Int(is_alarm)
          past.alarms_in_a_row = if is_alarm { past.alarms_in_a_row + 1 } else { 0 }
          is_passing = is_alarm and past.alarms_in_a_row < persistence
          is_sudden = past.is_sudden(
            reading,
            scale,
            floor,
            persistence,
            background => plain_threshold(detector, ratios[cell], margins[cell], background),
          )
          if not is_passing and not is_sudden { past.learn(memory, reading) }
        }

        expect_peaks(report, settings.columns.cells)
        reports.push(report)
      }
      :confirm(pick) => if not reports.is_empty() {
        report = reports[Int(pick) % reports.size]
        alarms = found(report).join([])
        before = detector.multiplier
        detector.confirm_empty(report)
        ratios = threshold_ratios(detector)
        if settings.noise is :counts { expect detector.multiplier >= 2.0 }
        if F64(alarms.size) > detector.allowed_alarms() { expect detector.multiplier >= before }
        for cell in alarms { plain[cell].learn(memory, report.readings[cell]) }
      }
      :forget => {
        detector.forget_clutter()
        plain.fill(PlainCell {})
      }
      :refused(pick) => {
        var frame = rough_frame(seed, plain.size)
        frame[Int(pick) % plain.size] = F64.nan()
        expect detector.detect(frame) fails :bad_reading(_)
      }
    }
  }
}

fn grid_with_memory(rows: Few, persistence: Few, memory: Few) -> Settings {
  Settings {
    rows: Axis { cells: rows, guard: 0, training: 1 },
    columns: Axis { cells: 7, guard: 1, training: 2 },
    false_alarm_rate: 1e-3,
    clutter: Clutter { persistence, memory },
  }
}

test "every report follows the rules, whatever came before" (
  rows: Few,
  persistence: Few,
  memory: Few,
  steps: List<Step>,
) {
  settings = Settings {
    ..grid_with_memory(rows, persistence, memory),
    false_alarm_rate: each(1e-3, 0.1),
    method: each(Method.average, Method.ranked(0.5), Method.ranked(1.0)),
    noise_floor: each(0.0, 1.5),
  }

  expect_rules(settings, steps)
}

test "so does every report of a run that's long enough to forget a cell's highest reading" (
  seed: Int,
) {
  var rng = random.new(seed)
  steps = List.filled_by(150, _ => if rng.chance(0.5) {
    Step.detect(rng.below(1000))
  } else {
    Step.repeat
  })

  expect_rules(Settings { ..grid_with_memory(1, 1, 2), method: :ranked(1.0) }, steps)
}

test "so does every report on averaged power" (
  rows: Few,
  persistence: Few,
  memory: Few,
  steps: List<Step>,
) {
  set_time_limit(120s)
  method = each(Method.average, Method.ranked(0.5), Method.ranked(1.0))
  expect_rules(
    Settings { ..grid_with_memory(rows, persistence, memory), noise: :power(2.5), method },
    steps,
  )
}

test "so does every report on counts" (
  rows: Few,
  persistence: Few,
  memory: Few,
  steps: List<Step>,
) {
  settings = Settings {
    ..grid_with_memory(rows, persistence, memory),
    false_alarm_rate: each(1e-3, 0.1),
    noise: :counts,
    noise_floor: each(0.0, 1.5),
  }

  expect_rules(settings, steps)
}

test "so does every report where an axis wraps" (
  rows: Few,
  persistence: Few,
  memory: Few,
  steps: List<Step>,
) {
  set_time_limit(120s)
  (noise, method) = each(
    (Noise.power(1.0), Method.average),
    (Noise.power(1.0), Method.ranked(0.75)),
    (Noise.counts, Method.average),
  )

  cut = grid_with_memory(rows, persistence, memory)
  settings = Settings {
    ..cut,
    rows: Axis { ..cut.rows, wraps: each(false, true) },
    columns: Axis { ..cut.columns, wraps: true },
    noise,
    method,
  }

  expect_rules(settings, steps)
}

// A threshold that isn't a number would silence its cell, and no call would fail.
fn expect_numbers(fresh: Detector, seeds: [Int]) {
  var detector = copy fresh
  for seed in seeds {
    report = detector.detect(rough_frame(seed, 8))
    detector.confirm_empty(report)
    for cell, background in report.backgrounds {
      expect background.is_finite() and 0.0 <= background <= report.thresholds[cell]
    }
  }
}

test "the most extreme settings and readings leave every background and threshold a number" (
  seeds: [Int; 6],
) {
  detector = Detector.new(Settings {
    rows: Axis { cells: 2, guard: 1 << 56, training: 1 << 56 },
    columns: Axis { cells: 4, guard: 0, training: 2 },
    false_alarm_rate: each(1e-45, 0.9999999999999999),
    method: each(Method.average, Method.ranked(5e-324), Method.ranked(1.0)),
    clutter: Clutter { persistence: 1, memory: each(1, 3, 1 << 56) },
    first_multiplier: each(1.000001, 1e50),
  })

  expect_numbers(detector, seeds)
}

test "the same goes for averaged power and for counts" {
  set_time_limit(120s)
  (noise, method) = each(
    (Noise.counts, Method.average),
    (Noise.power(1.000001), Method.ranked(5e-324)),
    (Noise.power(10_000.0), Method.average),
    (Noise.power(10_000.0), Method.ranked(5e-324)),
    (Noise.power(10_000.0), Method.ranked(1.0)),
  )

  fresh = Detector.new(Settings {
    rows: Axis { cells: 2, guard: 1 << 56, training: 1 << 56 },
    columns: Axis { cells: 4, guard: 0, training: 2 },
    false_alarm_rate: each(1e-45, 0.9999999999999999),
    noise,
    method,
    clutter: Clutter { persistence: 1, memory: each(1, 3, 1 << 56) },
    first_multiplier: each(if noise is :counts { 2.0 } else { 1.000001 }, 1e50),
  })

  for first in 0..200 {
    expect_numbers(fresh, List.filled_by(6, at => 6 * first + at))
  }
}

// Times ranking where channels have unequal gains, and fails if that takes over twice as long as
// even noise. test/stripes.sh runs it.
import cfar { Axis, Detector, Settings }
import random

// Noise from 16 sweeps.
fn even_noise(edit rng: random.Rng, cells: Size) -> List<F64> {
  List.filled_by(cells, _ => {
    var product = 1.0
    for _ in 0..16 { product *= 1.0 - rng.float() }
    -product.ln() / 16.0
  })
}

fn seconds_for(edit detector: Detector, frame: [F64]) -> F64 {
  start = Clock.monotonic()
  _ = detector.detect(frame)
  (Clock.monotonic() - start).float_seconds()
}

// `gain` takes a row and a column. The two frames take turns, and each one's best time counts, so
// that a busy machine doesn't decide it.
fn is_quick(name: Str, settings: Settings, gain: fn(Int, Int) -> F64) -> Bool {
  width = settings.columns.cells
  var rng = random.new(1), detector = Detector.new(settings)
  even = even_noise(edit rng, settings.rows.cells * width)
  striped = List.filled_by(even.size, cell => even[cell] * gain(cell / width, cell % width))
  var for_even = F64.infinity(), for_striped = F64.infinity()
  for _ in 0..5 {
    for_even = min(for_even, seconds_for(edit detector, even))
    for_striped = min(for_striped, seconds_for(edit detector, striped))
  }

  Console.print("{name}: {for_striped.to_fixed(3)} s, and {for_even.to_fixed(3)} s in even noise")
  for_striped <= 2.0 * for_even
}

fn ranked(rows: Axis, columns: Axis, quantile: F64) -> Settings {
  Settings { rows, columns, false_alarm_rate: 1e-3, noise: :power(16.0), method: :ranked(quantile) }
}

fn drawn_axis(edit rng: random.Rng, cells: Size, training: Size) -> Axis {
  Axis { cells, guard: if training == 0 { 0 } else { 2 }, training, wraps: rng.chance(0.25) }
}

// Draws a window, a quantile, whether the channels are rows or columns, and each one's gain.
fn is_quick_when_drawn(seed: Int) -> Bool {
  var rng = random.new(seed)
  windows: List<(Size, Size)> = [(4, 4), (0, 64), (64, 0), (1, 24), (24, 1), (10, 10)]
  (down, across) = windows[seed % windows.size]
  (rows, columns) = (drawn_axis(edit rng, 200, down), drawn_axis(edit rng, 200, across))
  quantile = F64(rng.between(1, 20)) / 20.0
  are_rows = seed / windows.size % 2 == 0
  period = if rng.chance(0.5) { rng.between(2, 5) } else { 200 }
  gains = List.filled_by(period, _ => (10.0).pow(rng.float()))
  is_quick(
    "{down} by {across} at {quantile}, {if are_rows { "rows" } else { "columns" }}",
    ranked(rows, columns, quantile),
    (row, column) => gains[(if are_rows { row } else { column }) % period],
  )
}

fn main() -> u8 {
  var results = List<Bool>()
  tall = ranked(
    Axis { cells: 4096, guard: 2, training: 256 },
    Axis { cells: 16, guard: 0, training: 0 },
    0.75,
  )
  results.push(is_quick("tall", tall, (_, column) => if column % 2 == 1 { 4.0 } else { 1.0 }))

  side = Axis { cells: 1000, guard: 2, training: 4 }
  for quantile in [0.75, 0.5] {
    results.push(
      is_quick(
        "square at {quantile}",
        ranked(side, side, quantile),
        (_, column) => if column % 3 == 0 { 4.0 } else { 1.0 },
      )
    )
  }

  for seed in 0..36 { results.push(is_quick_when_drawn(seed)) }
  if results.has(false) { 1 } else { 0 }
}

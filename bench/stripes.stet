// Times ranking where channels have unequal gains, and fails if that takes over twice as long as
// even noise. test/stripes.sh runs it.
import cfar { Axis, Detector, Settings }
import random

// Noise from 16 sweeps.
fn even_noise(edit rng: random.Rng, cells: Size) -> List<F64> {
  List.filled_by(cells, _ => {
    var product = 1.0
    for _ in 0..16 { product *= 1.0 - rng.float() }
    -product.ln() / 16.0
  })
}

fn seconds_for(edit detector: Detector, frame: [F64]) -> F64 {
  start = Clock.monotonic()
  _ = detector.detect(frame)
  (Clock.monotonic() - start).float_seconds()
}

// `gain` takes a row and a column. The two frames take turns, and each one's best time counts, so
// that a busy machine doesn't decide it.
fn is_quick(name: Str, settings: Settings, gain: fn(Int, Int) -> F64) -> Bool {
  width = settings.columns.cells
  var rng = random.new(1), detector = Detector.new(settings)
  even = even_noise(edit rng, settings.rows.cells * width)
  striped = List.filled_by(even.size, cell => even[cell] * gain(cell / width, cell % width))
  var for_even = F64.infinity(), for_striped = F64.infinity()
  for _ in 0..3 {
    for_even = min(for_even, seconds_for(edit detector, even))
    for_striped = min(for_striped, seconds_for(edit detector, striped))
  }

  Console.print("{name}: {for_striped.to_fixed(3)} s, and {for_even.to_fixed(3)} s in even noise")
  for_striped <= 2.0 * for_even
}

fn ranked(rows: Axis, columns: Axis, quantile: F64) -> Settings {
  Settings { rows, columns, false_alarm_rate: 1e-3, noise: :power(16.0), method: :ranked(quantile) }
}

fn main() -> u8 {
  var results = List<Bool>()
  tall = ranked(
    Axis { cells: 4096, guard: 2, training: 256 },
    Axis { cells: 16, guard: 0, training: 0 },
    0.75,
  )
  results.push(is_quick("tall", tall, (_, column) => if column % 2 == 1 { 4.0 } else { 1.0 }))

  side = Axis { cells: 1000, guard: 2, training: 4 }
  for quantile in [0.75, 0.5] {
    results.push(
      is_quick(
        "square at {quantile}",
        ranked(side, side, quantile),
        (_, column) => if column % 3 == 0 { 4.0 } else { 1.0 },
      )
    )
  }

  if results.has(false) { 1 } else { 0 }
}

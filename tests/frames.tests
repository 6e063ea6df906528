// Frames for the tests in this folder.
import cfar { Report }
import random

// The cells of a 256-cell line in which tests put peaks or clutter.
pub const marked: List<Int> = [20, 60, 100, 140, 180, 220]

// A frame of ones, but for the given cells.
pub fn flat_with(cells: Size, peaks: [(Int, F64)]) -> List<F64> {
  var frame = List.filled(cells, 1.0)
  for (cell, reading) in peaks { frame[cell] = reading }
  frame
}

// Textbook noise, whose power is exponentially distributed with a mean of 1.
pub fn noise(edit rng: random.Rng, cells: Size) -> List<F64> {
  List.filled_by(cells, _ => -(1.0 - rng.float()).ln())
}

// The mean of that many sweeps of textbook noise, which needn't be whole (Marsaglia and Tsang,
// 2000).
pub fn mean_of_sweeps(edit rng: random.Rng, sweeps: F64) -> F64 {
  center = sweeps - 1.0 / 3.0
  loop {
    normal = rng.normal()
    cube = (1.0 + normal / (9.0 * center).sqrt()).powi(3)
    if cube > 0.0 and rng.float().ln() < 0.5 * normal * normal + center * (1.0 - cube + cube.ln()) {
      return center * cube / sweeps
    }
  }
}

pub fn averaged_noise(edit rng: random.Rng, cells: Size, sweeps: F64) -> List<F64> {
  List.filled_by(cells, _ => mean_of_sweeps(edit rng, sweeps))
}

// A Poisson count. A large mean is split at the time of an event, which has a gamma distribution.
pub fn count_with_mean(edit rng: random.Rng, mean: F64) -> F64 {
  var left = mean, count = 0.0
  while left > 30.0 {
    // The chance that these events take longer than what's left is under 1e-12.
    events = (left - 7.0 * left.sqrt()).floor()
    if events < 1.0 { break }
    left -= events * mean_of_sweeps(edit rng, events)
    count += events
  }

  var chance = (-left).exp(), draw = rng.float(), more = 0.0
  while draw > chance > 0.0 {
    draw -= chance
    more += 1.0
    chance *= left / more
  }

  count + more
}

pub fn counts(edit rng: random.Rng, means: [F64]) -> List<F64> {
  means.map(mean => count_with_mean(edit rng, mean))
}

// What the readings are really like, whichever noise the detector has been told to expect.
pub type Texture = textbook | spiky | steady

pub fn frame_of(kind: Texture, edit rng: random.Rng, cells: Size) -> List<F64> {
  match kind {
    :textbook => noise(edit rng, cells)
    :spiky => List.filled_by(cells, _ => (1.3 * rng.normal()).exp())
    :steady => List.filled_by(cells, _ => 10_000.0 + 100.0 * rng.normal())
  }
}

pub fn found(report: Report) -> List<List<Size>> {
  report.detections.map(detection => detection.cells)
}

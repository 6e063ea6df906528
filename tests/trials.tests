// Ways to count the alarms in a long run of frames, for the tests in this folder.
import cfar { Axis, Detector, Settings }
import random
import ./frames { averaged_noise, found, marked, noise }

// A grid with the memory off, in which nearly every window is cut off by an edge.
pub fn grid_of_5_by_6(false_alarm_rate: F64) -> Settings {
  Settings {
    rows: Axis { cells: 5, guard: 0, training: 2 },
    columns: Axis { cells: 6, guard: 1, training: 1 },
    false_alarm_rate,
    clutter: none,
  }
}

// How many times a new detector reports each cell.
pub fn alarms_by_cell(settings: Settings, frames: Int, next_frame: fn() -> List<F64>) -> List<Int> {
  var detector = Detector.new(settings)
  var alarms = List.filled(settings.rows.cells * settings.columns.cells, 0)
  for _ in 0..frames {
    for cell in found(detector.detect(next_frame())).join([]) { alarms[cell] += 1 }
  }

  alarms
}

// The share of the marked cells that raise an alarm in every `period`th frame, where `mark` is
// applied to their textbook noise. The first 500 of 4000 frames are left out.
pub fn marked_share(settings: Settings, seed: Int, period: Int, mark: fn(F64) -> F64) -> F64 {
  :power(sweeps) = settings.noise else panic("this only draws power")
  var detector = Detector.new(settings), rng = random.new(seed), alarms = 0
  for frame_number in 0..4000 {
    var frame = if sweeps == 1.0 {
      noise(edit rng, 256)
    } else {
      averaged_noise(edit rng, 256, sweeps)
    }

    is_marked = frame_number % period == 0
    if is_marked {
      for cell in marked { frame[cell] = mark(frame[cell]) }
    }

    report = detector.detect(frame)
    if is_marked and frame_number >= 500 {
      alarms += marked.count(cell => frame[cell] > report.thresholds[cell])
    }
  }

  F64(alarms) / F64(marked.size * 3500 / period)
}

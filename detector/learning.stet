// Adds frames and confirmed alarms to the cells' pasts.
part of cfar

inline fn Detector.remember(edit self, frame: [F64], thresholds: [F64]) {
  require frame.size == @pasts.size(), thresholds.size == @pasts.size()
  proved require every reading in frame { reading >= 0.0 }
  claim if @settings.clutter is none { identical(@pasts, old @pasts) }
  claim @has_learned_frame(old self, frame, thresholds)

  rule = @settings.clutter else return
  for cell, reading in frame {
    // The cells before this one have learned, and the rest are as they were.
    invariant @pasts.size() == frame.size and (@pasts is :whole(_)) == (@scales is not none)
    invariant every later in cell..frame.size {
      identical(@pasts.at(later), (old @pasts).at(later))
    }

    invariant every done in 0..cell {
      @has_learned_sample(
        old self,
        done,
        rule,
        (old self).sample_by_rule(done, frame[done], thresholds[done]),
      )
    }

    factors = @factors(cell)
    sample = Sample {
      reading,
      is_alarm: reading > thresholds[cell],
      curve: @edges.curve(cell, @multiplier),
      scale: factors.clutter,
      noise_floor: @settings.noise_floor * factors.floor,
    }

    @pasts.set(cell, clutter.after_frame(@pasts.at(cell), rule, sample))
  }
}

// Without this, clutter that comes and goes would never be learned, and would drive the multiplier
// up for every cell.
fn Detector.remember_alarms(edit self, report: Report) {
  require report.readings.size == @pasts.size()
  claim @has_learned_alarms(old self, report)

  rule = @settings.clutter else return
  for cell, reading in report.readings {
    // This cell and the later ones are as they were.
    invariant @pasts.size() == @edges.size() and (@pasts is :whole(_)) == (@scales is not none)
    invariant every later in cell..@edges.size() {
      identical(@pasts.at(later), (old @pasts).at(later))
    }

    if reading > report.thresholds[cell] { @pasts.set(cell, @pasts.at(cell).learn(rule, reading)) }
  }
}

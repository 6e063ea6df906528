// Turns a frame's alarms into detections, and finds the peak of each.
part of cfar

fn detections_in(shape: layout.Layout, frame: [F64], thresholds: [F64]) -> List<Detection> {
  require frame.size == shape.cell_count(), thresholds.size == frame.size
  claim covers_alarms(result, frame, thresholds)
  claim every detection in result {
    is_peak_of(detection.peak, detection.cells, frame, thresholds)
  }

  claim are_whole(result, shape) and are_placed(result, shape.columns.cells)

  alarms = List.filled_by(frame.size, cell => frame[cell] > thresholds[cell])
  groups.touching(shape, alarms).map(cells => {
    Detection { cells, peak: peak_of(shape, cells, frame, thresholds) }
  })
}

fn peak_of(shape: layout.Layout, cells: [Size], frame: [F64], thresholds: [F64]) -> Peak {
  require thresholds.size == frame.size
  proved require cells.size > 0 and cells.is_sorted()
  proved require every cell in cells { cell < frame.size and frame[cell] > thresholds[cell] }
  claim is_peak_of(result, cells, frame, thresholds)

  cell = cells.max_by(each => frame[each]) else never
  row = cell / shape.columns.cells
  column = cell % shape.columns.cells
  Peak { cell, row, column, reading: frame[cell], threshold: thresholds[cell] }
}

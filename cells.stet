// Divides one repeat of a scale into cells, each with one boundary between notes in it. A sample
// then only has to be compared with its own cell's boundary.

import ./thresholds { Thresholds }

// Here, voltages are measured from the repeat's first note.
pub type Cells {
  // Where the first cell starts.
  pub readonly origin: Int,
  // A dead band up to this wide stays inside its boundary's cell, and doesn't reach a note.
  pub readonly widest_band: Int,
  layout: Layout,
}

// Most scales are even enough for cells of one size, and then a sample's cell takes only a
// multiplication. The number is the cells in a microvolt, times 2^32. Otherwise each cell runs from
// one note to the next, and is searched for.
type Layout = equal(i32) | between_notes(Thresholds)

// Takes the pitches of the repeat's playable notes and of the one after them, and the boundaries
// between those.
pub fn Cells.new(pitches: [Int], boundaries: [Int], period: Size) -> Cells {
  require boundaries.size > 0, pitches.size == boundaries.size + 1, period > 0

  var smallest_step: Int = period
  for i in 1..pitches.size {
    smallest_step = min(smallest_step, pitches[i] - pitches[i - 1])
  }

  widest_band = (smallest_step - 1) / 2

  // A band that's too wide for its cells makes the second pass slower, so equal cells aren't worth
  // giving up much of it.
  is_whole_repeat = pitches[boundaries.size] == period
  if is_whole_repeat and equal_cells(boundaries, period, widest_band) is some(cells) {
    if 4 * cells.widest_band >= widest_band { return cells }
  }

  ends = pitches[1..boundaries.size].map(pitch => i32(pitch - 1))
  Cells { origin: 0, widest_band, layout: :between_notes(Thresholds.new(ends, period)) }
}

// Places equal cells so that their edges are as far as can be from the boundaries. Returns none if
// there's no way to give each cell one boundary.
fn equal_cells(boundaries: [Int], period: Size, widest_band: Int) -> Cells? {
  require boundaries.size > 0, period > 0

  density = try i32.of((boundaries.size << 32) / period)
  var earliest = Int.min_value(), latest = Int.max_value()
  var previous = boundaries[boundaries.size - 1] - period
  for cell, boundary in boundaries {
    start = (cell << 32).ceil_div(density)
    earliest = max(earliest, previous + 1 - start)
    latest = min(latest, boundary - start)
    previous = boundary
  }

  if earliest > latest { return none }
  margin = (latest - earliest) / 2
  Cells {
    origin: earliest + margin,
    widest_band: min(margin, widest_band),
    layout: :equal(density),
  }
}

pub inline fn Cells.are_equal(self) -> Bool { @layout is :equal(_) }

// Returns the cell that each phase is in. A phase is measured from `origin`, and is under a period.
pub inline fn Cells.locate<lanes>(self, phases: [i32; lanes]) -> [i32; lanes] {
  match @layout {
    :equal(density) => {
      var cells = [i32(0); lanes]
      for k in 0..lanes { cells[k] = i32((Int(phases[k]) * Int(density)) >> 32) }

      cells
    }
    :between_notes(thresholds) => thresholds.count_below(phases)
  }
}

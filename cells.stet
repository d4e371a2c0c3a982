// Divides a scale into cells, each with one boundary between notes in it. A sample then only has to
// be compared with its own cell's boundary.

import ./thresholds { Thresholds }

// Here, voltages are measured from the lowest playable note.
pub data Cells {
  // Where the first cell starts.
  origin: Int,
  // A dead band up to this wide stays inside its boundary's cell, and doesn't reach a note.
  widest_band: Int,
  layout: Layout,
}

// Most scales are even enough for cells of one size, and then a sample's cell takes only a
// multiplication. Otherwise each cell runs from one note to the next, and is searched for.
pub type Layout = equal(Rates) | between_notes(Thresholds)

// How many cells and repeats there are in 2^32 microvolts, rounded down.
pub data Rates { cells: i32, repeats: i32 }

// Takes the pitches of the first repeat's playable notes and of the one after them, the boundaries
// between those, and the pitch of the highest playable note.
pub fn Cells.new(pitches: [Int], boundaries: [Int], period: Size, highest: Size) -> Cells {
  require boundaries.size > 0, pitches.size == boundaries.size + 1, period > 0

  var smallest_step: Int = period
  for i in 1..pitches.size {
    smallest_step = min(smallest_step, pitches[i] - pitches[i - 1])
  }

  widest_band = (smallest_step - 1) / 2

  // A band that's too wide for its cells makes the second pass slower, so equal cells aren't worth
  // giving up most of it.
  is_whole_repeat = pitches[boundaries.size] == period
  if is_whole_repeat and equal_cells(boundaries, period, highest) is some(cells) {
    if 4 * cells.widest_band >= widest_band {
      return Cells { ..cells, widest_band: min(cells.widest_band, widest_band) }
    }
  }

  ends = pitches[1..boundaries.size].map(pitch => i32(pitch - 1))
  Cells { origin: 0, widest_band, layout: :between_notes(Thresholds.new(ends, period)) }
}

// Places equal cells so that their edges are as far as can be from the boundaries. Returns none if
// there's no way to give each cell one boundary, or if the numbers wouldn't fit in a lane.
fn equal_cells(boundaries: [Int], period: Size, highest: Size) -> Cells? {
  require boundaries.size > 0, period > 0

  count = boundaries.size
  rate = try i32.of((count << 32) / period)

  // No sample is taken to be further than this from the origin. Since the rate is rounded down, the
  // cells on the way there start later than they should, by up to `drift`.
  reach = try i32.of(highest + period)
  drift = (Int(reach) * period).ceil_div(count << 32)

  var earliest = Int.min_value(), latest = Int.max_value()
  var previous = boundaries[count - 1] - period
  for cell, boundary in boundaries {
    start = (cell * period).ceil_div(count)
    earliest = max(earliest, previous + 1 - start)
    latest = min(latest, boundary - start - drift)
    previous = boundary
  }

  if earliest > latest { return none }
  margin = (latest - earliest) / 2
  rates = Rates { cells: rate, repeats: i32(rate / count) }
  Cells { origin: earliest + margin, widest_band: margin, layout: :equal(rates) }
}

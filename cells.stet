// Divides a scale into cells, each with one boundary between notes in it. A sample then only has to
// be compared with its own cell's boundary.

part proofs/cells

import ./thresholds { Thresholds }
import ./voltage { max_microvolts }

// Here, voltages are measured from the tuning's lowest note.
pub data Cells {
  // Where the first cell starts.
  origin: Int,
  // A dead band up to this wide stays inside its boundary's cell, and doesn't reach a note.
  widest_band: Int,
  layout: Layout,
}

// Most scales are even enough for cells of one size, and then a sample's cell takes only a
// multiplication. Otherwise each cell runs from one note to the next, and is searched for.
pub type Layout = equal(Rates) | between_notes(Thresholds)

// How many cells and repeats there are in 2^32 microvolts, rounded down.
pub data Rates { cells: i32, repeats: i32 }

pub spec fn Rates.cell(self, offset: Int) -> Int { (offset * @cells) >> 32 }
pub spec fn Rates.repeat(self, offset: Int) -> Int { (offset * @repeats) >> 32 }

pub spec fn Rates.are_for(self, count: Int, period: Int) -> Bool {
  count > 0 and period > 0 and @cells == (count << 32) / period and @repeats == @cells / count
}

// Returns a boundary of any repeat, given those of the first.
pub spec fn repeated(boundaries: [Int], period: Int, cell: Int) -> Int {
  opaque

  require boundaries.size > 0

  cell.floor_div(boundaries.size) * period + boundaries[cell.floor_mod(boundaries.size)]
}

// Says that however far equal cells drift, no boundary but a cell's own comes within the widest
// dead band of it.
pub spec fn Cells.keeps_apart(
  self,
  rates: Rates,
  boundaries: [Int],
  period: Int,
  reach: Int,
) -> Bool {
  require boundaries.size > 0

  rates.are_for(boundaries.size, period)
    and reach <= i32.max_value()
    and boundaries[boundaries.size - 1] - period < @origin <= boundaries[0] - @widest_band
    and every offset in 0..=reach {
      repeated(boundaries, period, rates.cell(offset) - 1) + @widest_band
        < @origin + offset
        <= repeated(boundaries, period, rates.cell(offset) + 1) - @widest_band
    }
}

// Takes the pitches of the tuning's notes in the first repeat and of the one after them, the
// boundaries between those, and the pitch of its highest note.
pub fn Cells.new(pitches: [Int], boundaries: [Int], period: Size, highest: Size) -> Cells {
  require boundaries.size > 0, pitches.size == boundaries.size + 1, period > 0
  proved require boundaries.size <= period <= max_microvolts, highest <= 2 * max_microvolts
  proved require every pitch in pitches { 0 <= pitch <= period }
  proved require every boundary in boundaries { 0 <= boundary < period }
  proved require every j in 0..pitches.size {
    every i in 0..j { pitches[i] < pitches[j] }
  }

  claim never panics
  claim result.widest_band >= 0
  claim every i in 0..boundaries.size { pitches[i + 1] - pitches[i] > 2 * result.widest_band }
  claim if result.layout is :equal(rates) {
    pitches[boundaries.size] == period
      and result.keeps_apart(rates, boundaries, period, highest + period)
  }

  claim if result.layout is :between_notes(ends) {
    result.origin == 0
      and ends.covers(period)
      and ends.items().size == boundaries.size - 1
      and every i, end in ends.items() { end == pitches[i + 1] - 1 }
  }

  var smallest_step: Int = period
  for i in 1..pitches.size {
    smallest_step = min(smallest_step, pitches[i] - pitches[i - 1])
  }

  widest_band = (smallest_step - 1) / 2

  // A band that's too wide for its cells makes the second pass slower, so equal cells aren't worth
  // giving up most of it.
  is_whole_repeat = pitches[boundaries.size] == period
  if is_whole_repeat and equal_cells(boundaries, period, highest) is some(cells) {
    if 4 * cells.widest_band >= widest_band {
      return Cells { ..cells, widest_band: min(cells.widest_band, widest_band) }
    }
  }

  ends = pitches[1..boundaries.size].map(pitch => i32(pitch - 1))
  Cells { origin: 0, widest_band, layout: :between_notes(Thresholds.new(ends, period)) }
}

// Places equal cells so that their edges are as far as can be from the boundaries. Returns none if
// there's no way to give each cell one boundary, or if the numbers wouldn't fit in a lane.
fn equal_cells(boundaries: [Int], period: Size, highest: Size) -> Cells? {
  require boundaries.size > 0, period > 0
  proved require boundaries.size <= period <= max_microvolts, highest <= 2 * max_microvolts
  proved require every boundary in boundaries { 0 <= boundary < period }

  claim never panics
  claim if result is some(cells) {
    0 <= cells.widest_band <= period
      and cells.layout is :equal(rates)
      and cells.keeps_apart(rates, boundaries, period, highest + period)
  }

  count = boundaries.size
  rate = try i32.of((count << 32) / period)

  // No sample is taken to be further than this from the origin. Since the rate is rounded down, the
  // cells on the way there start later than they should, by up to `drift`.
  reach = try i32.of(highest + period)
  drift = (Int(reach) * period).ceil_div(count << 32)

  var earliest = Int.min_value(), latest = Int.max_value()
  var previous = boundaries[count - 1] - period
  proof boundary_in_repeat(boundaries, period, -1, count - 1)
  for cell, boundary in boundaries {
    invariant previous == repeated(boundaries, period, cell - 1)
    invariant cell == 0
      or (-2 * period <= earliest <= period and -2 * period - drift <= latest < period)
    invariant cell > 0 or (earliest == Int.min_value() and latest == Int.max_value())
    invariant every done in 0..cell { fits(boundaries, period, drift, done, earliest, latest) }

    proof boundary_in_repeat(boundaries, period, 0, cell)
    start = (cell * period).ceil_div(count)
    prove 0 <= start <= period
    earliest = max(earliest, previous + 1 - start)
    latest = min(latest, boundary - start - drift)
    previous = boundary
  }

  if earliest > latest { return none }
  margin = (latest - earliest) / 2
  rates = Rates { cells: rate, repeats: i32(rate / count) }
  proof cells_stay_apart(boundaries, period, rates, reach, earliest, latest)
  Cells { origin: earliest + margin, widest_band: margin, layout: :equal(rates) }
}

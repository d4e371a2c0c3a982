// Why an equal cell has just one boundary, however far it drifts.

part of cells

spec fn ideal_start(count: Int, period: Int, cell: Int) -> Int {
  require count > 0

  (cell * period).ceil_div(count)
}

// Says that with any origin from `earliest` to `latest`, a cell starts after the previous cell's
// boundary and no later than its own.
spec fn fits(
  boundaries: [Int],
  period: Int,
  drift: Int,
  cell: Int,
  earliest: Int,
  latest: Int,
) -> Bool {
  require boundaries.size > 0

  start = ideal_start(boundaries.size, period, cell)
  repeated(boundaries, period, cell - 1) < earliest + start
    and latest + start + drift <= repeated(boundaries, period, cell)
}

pub proof fn boundary_in_repeat(boundaries: [Int], period: Int, repeat: Int, cell: Int) {
  require 0 <= cell < boundaries.size

  claim repeated(boundaries, period, repeat * boundaries.size + cell)
    == repeat * period + boundaries[cell]
}

proof fn boundaries_repeat(boundaries: [Int], period: Int, cell: Int, repeats: Int) {
  require boundaries.size > 0

  claim repeated(boundaries, period, cell + repeats * boundaries.size)
    == repeated(boundaries, period, cell) + repeats * period
}

proof fn starts_repeat(count: Int, period: Int, cell: Int, repeats: Int) {
  require count > 0

  claim ideal_start(count, period, cell + repeats * count)
    == ideal_start(count, period, cell) + repeats * period
}

proof fn every_repeat_fits(
  boundaries: [Int],
  period: Int,
  drift: Int,
  cell: Int,
  earliest: Int,
  latest: Int,
) {
  require boundaries.size > 0
  require every first in 0..boundaries.size {
    fits(boundaries, period, drift, first, earliest, latest)
  }

  claim fits(boundaries, period, drift, cell, earliest, latest)

  (repeats, first) = (cell.floor_div(boundaries.size), cell.floor_mod(boundaries.size))
  starts_repeat(boundaries.size, period, first, repeats)
  boundaries_repeat(boundaries, period, first - 1, repeats)
}

// A cell never starts early, and is late by at most the drift.
proof fn drift_is_bounded(count: Int, period: Int, rates: Rates, reach: Int, offset: Int) {
  require rates.are_for(count, period), 0 <= offset <= reach

  spec cell = rates.cell(offset)
  spec drift = (reach * period).ceil_div(count << 32)

  claim ideal_start(count, period, cell) <= offset < ideal_start(count, period, cell + 1) + drift

  // The rate is rounded down, by less than 1.
  prove (count << 32) - period < rates.cells * period <= count << 32
  mul_monotonic(cell << 32, offset * rates.cells, period)

  // So the cell is never too high.
  prove cell * period <= offset * count

  // And what the rounding loses on the way to `reach` is within the drift.
  prove (offset - drift) * count < (cell + 1) * period
}

proof fn cells_stay_apart(
  boundaries: [Int],
  period: Int,
  rates: Rates,
  reach: Int,
  earliest: Int,
  latest: Int,
) {
  require rates.are_for(boundaries.size, period), reach >= 0

  spec drift = (reach * period).ceil_div(boundaries.size << 32)

  require every cell in 0..boundaries.size {
    fits(boundaries, period, drift, cell, earliest, latest)
  }

  claim boundaries[boundaries.size - 1] - period < earliest and latest <= boundaries[0] by {
    prove fits(boundaries, period, drift, 0, earliest, latest)
  }

  claim every offset in 0..=reach {
    repeated(boundaries, period, rates.cell(offset) - 1) < earliest + offset
      and latest + offset < repeated(boundaries, period, rates.cell(offset) + 1)
  } by {
    drift_is_bounded(boundaries.size, period, rates, reach, offset)
    every_repeat_fits(boundaries, period, drift, rates.cell(offset), earliest, latest)
    every_repeat_fits(boundaries, period, drift, rates.cell(offset) + 1, earliest, latest)
  }
}

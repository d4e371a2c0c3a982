// Why folding finds each sample's cell.

part of fold

// What a fold looks a sample up in. Unlike a Fold, it can be named before it's known to be right.
spec data Lookup {
  pitches: List<Int>,
  origin: Int,
  period: Int,
  notes_per_repeat: Int,
  cells: Cells,
  boundaries: List<i32>,
}

spec fn Fold.lookup(self) -> Lookup {
  Lookup {
    pitches: @pitches,
    origin: @origin,
    period: @period,
    notes_per_repeat: @notes_per_repeat,
    cells: @cells,
    boundaries: @boundaries,
  }
}

// Says that comparing `phase` with the boundary of `cell` places the voltage at this offset.
spec fn Lookup.is_folded(self, offset: Int, below: Int, cell: Int, phase: Int) -> Bool {
  0 <= cell < @boundaries.size
    and 0 <= phase <= offset
    and 0 <= below <= i32.max_value()
    and @boundaries[cell] >= 0
    and is_place(@pitches, @cells.widest_band, @origin + offset, below, phase - @boundaries[cell])
}

// Says that folding an offset works, if it's done in exact arithmetic.
spec fn Lookup.finds_cell(self, offset: Int) -> Bool {
  opaque

  match @cells.layout {
    :equal(rates) => {
      (below, repeats) = (rates.cell(offset), rates.repeat(offset))
      @is_folded(offset, below, below - repeats * @notes_per_repeat, offset - repeats * @period)
    }
    :between_notes(thresholds) => @period > 0 and every cell in 0..=thresholds.items().size {
      if is_count_below(thresholds.items(), offset % @period, cell) {
        @is_folded(offset, offset / @period * @notes_per_repeat + cell, cell, offset % @period)
      }
    }
  }
}

pub spec fn are_pitches_of(pitches: [Int], scale: Scale, lowest_note: Int) -> Bool {
  every i, pitch in pitches { pitch == scale.exact_pitch(lowest_note + i) }
}

// The boundary above any of a scale's notes, whether or not the tuning has it.
spec fn boundary_in(scale: Scale, note: Int) -> Int {
  (scale.exact_pitch(note) + scale.exact_pitch(note + 1)).floor_div(2)
}

spec fn steps_have_room(scale: Scale, lowest_note: Int, count: Int, band: Int) -> Bool {
  band >= 0 and every i in 0..count {
    scale.exact_pitch(lowest_note + i + 1) - scale.exact_pitch(lowest_note + i) > 2 * band
  }
}

proof fn boundaries_repeat(scale: Scale, note: Int, repeats: Int) {
  claim boundary_in(scale, note + repeats * scale.degrees.size)
    == boundary_in(scale, note) + repeats * scale.period

  scale.pitches_repeat(note, repeats)
  scale.pitches_repeat(note + 1, repeats)
}

proof fn pitches_are_rising(pitches: [Int], scale: Scale, lowest_note: Int) {
  require pitches.size > 0, are_pitches_of(pitches, scale, lowest_note)
  require -max_microvolts <= pitches[0], pitches[pitches.size - 1] <= max_microvolts

  claim are_rising(pitches) and pitches.size <= 2 * max_microvolts + 1

  scale.notes_rise(lowest_note, lowest_note + pitches.size - 1)
  prove every j in 0..pitches.size {
    every i in 0..j { pitches[i] < pitches[j] }
  }
}

proof fn first_repeat_rises(scale: Scale, first: Int, count: Int) {
  require 1 <= count <= scale.degrees.size

  claim every i in 0..=count {
    0 <= scale.exact_pitch(first + i) - scale.exact_pitch(first) <= scale.period
  }

  claim every j in 0..=count {
    every i in 0..j { scale.exact_pitch(first + i) < scale.exact_pitch(first + j) }
  }
}

proof fn repeat_is_whole(scale: Scale, first: Int, count: Int) {
  require count <= scale.degrees.size
  require scale.exact_pitch(first + count) == scale.exact_pitch(first) + scale.period

  claim count == scale.degrees.size

  scale.pitches_repeat(first, 1)
}

proof fn every_step_has_room(scale: Scale, first: Int, total: Int, count: Int, band: Int) {
  require count == min(total, scale.degrees.size), steps_have_room(scale, first, count, band)

  claim every i in 0..total {
    scale.exact_pitch(first + i + 1) - scale.exact_pitch(first + i) > 2 * band
  } by {
    (repeats, step) = (i / scale.degrees.size, i % scale.degrees.size)
    scale.pitches_repeat(first + step, repeats)
    scale.pitches_repeat(first + step + 1, repeats)
  }
}

spec fn overrun_of(rates: Rates, count: Int, extent: Int) -> Int {
  (extent * (rates.cells - rates.repeats * count)).ceil_div(1 << 32)
}

proof fn overrun_is_short(rates: Rates, count: Int, period: Int, extent: Int) {
  require rates.are_for(count, period), extent <= i32.max_value(), extent >= 0 or count == 1

  claim 0 <= rates.cells - rates.repeats * count < count
  claim 0 <= extent * (rates.cells - rates.repeats * count) <= count << 31
  claim 0 <= overrun_of(rates, count, extent) <= count
}

// The count of repeats is never too high, and is too low by no more than the overrun covers.
proof fn repeats_are_close(rates: Rates, count: Int, period: Int, extent: Int, offset: Int) {
  require rates.are_for(count, period), 0 <= offset <= extent

  spec repeats = rates.repeat(offset)

  claim 0 <= repeats and 0 <= repeats * period <= offset
  claim 0
    <= repeats * count
    <= rates.cell(offset)
    < repeats * count + count + overrun_of(rates, count, extent)

  spec left = rates.cells - rates.repeats * count
  prove 0 <= left and 0 <= rates.repeats
  prove rates.cells * period <= count << 32
  mul_monotonic(rates.repeats * count, rates.cells, period)
  prove rates.repeats * period <= 1 << 32
  prove repeats << 32 <= offset * rates.repeats < (repeats + 1) << 32
  mul_monotonic(repeats << 32, offset * rates.repeats, period)
  mul_monotonic(rates.repeats * period, 1 << 32, offset)
  mul_monotonic(repeats << 32, offset * rates.repeats, count)
  mul_monotonic(offset * rates.repeats + 1, (repeats + 1) << 32, count)
  mul_monotonic(offset, extent, left)
  mul_nonnegative(offset, left)
  prove offset * rates.cells == offset * rates.repeats * count + offset * left
}

proof fn halfway_repeats(scale: Scale, first: Int, halfway: [Int], cell: Int) {
  require halfway.size == scale.degrees.size
  require every i, boundary in halfway {
    boundary == boundary_in(scale, first + i) - scale.exact_pitch(first)
  }

  claim repeated(halfway, scale.period, cell)
    == boundary_in(scale, first + cell) - scale.exact_pitch(first)

  (repeats, i) = (cell.floor_div(halfway.size), cell.floor_mod(halfway.size))
  boundaries_repeat(scale, first + i, repeats)
}

// Says that a lookup was made for these notes of a scale, and has this many of their boundaries.
spec fn Lookup.is_for(self, scale: Scale, first: Int, count: Int) -> Bool {
  0 < @pitches.size <= i32.max_value()
    and are_pitches_of(@pitches, scale, first)
    and steps_have_room(scale, first, @pitches.size, @cells.widest_band)
    and @origin == scale.exact_pitch(first) + @cells.origin
    and @period == scale.period
    and @notes_per_repeat == scale.degrees.size
    and count <= @boundaries.size
    and every i in 0..count {
      @boundaries[i] >= 0 and @boundaries[i] == boundary_in(scale, first + i) - @origin
    }
}

proof fn equal_cell_is_found(
  lookup: Lookup,
  scale: Scale,
  first: Int,
  halfway: [Int],
  rates: Rates,
  overrun: Int,
  offset: Int,
) {
  require halfway.size == scale.degrees.size, lookup.is_for(scale, first, halfway.size + overrun)

  spec lowest = scale.exact_pitch(first)
  spec highest = scale.exact_pitch(first + lookup.pitches.size - 1)

  require every i, boundary in halfway { boundary == boundary_in(scale, first + i) - lowest }
  require lookup.cells.layout is :equal(own) and own == rates
  require lookup.cells.keeps_apart(rates, halfway, scale.period, highest - lowest + scale.period)
  require 0 <= overrun, overrun == overrun_of(rates, halfway.size, highest - lookup.origin)
  require 0 <= offset <= max(highest - lookup.origin, 0)

  claim lookup.finds_cell(offset)

  (below, repeats, band) = (rates.cell(offset), rates.repeat(offset), lookup.cells.widest_band)
  (cell, sample) = (below - repeats * halfway.size, lookup.origin + offset)
  if offset > 0 {
    repeats_are_close(rates, halfway.size, scale.period, highest - lookup.origin, offset)
  }

  prove 0 <= cell < halfway.size + overrun and 0 <= below and 0 <= repeats * scale.period <= offset

  scale.notes_rise(first + halfway.size - 1, first + halfway.size)
  scale.notes_rise(first, first + halfway.size - 1)
  prove halfway[halfway.size - 1] >= 0
  prove offset <= highest - lowest + scale.period
  halfway_repeats(scale, first, halfway, below - 1)
  halfway_repeats(scale, first, halfway, below + 1)

  // The sample is clear of the boundaries on either side of its cell's own.
  prove boundary_in(scale, first + below - 1) + band
    < sample
    <= boundary_in(scale, first + below + 1) - band

  if below >= lookup.pitches.size {
    scale.notes_rise(first + lookup.pitches.size - 1, first + below - 1)
    scale.notes_rise(first + below - 1, first + below)
  }

  prove is_place(lookup.pitches, band, sample, below, sample - boundary_in(scale, first + below))
  boundaries_repeat(scale, first + cell, repeats)
}

proof fn searched_cell_is_found(
  lookup: Lookup,
  scale: Scale,
  first: Int,
  thresholds: Thresholds,
  offset: Int,
) {
  spec ends = thresholds.items()
  spec lowest = scale.exact_pitch(first)

  require ends.size + 1 == min(scale.degrees.size, lookup.pitches.size)
  require lookup.is_for(scale, first, ends.size + 1), lookup.origin == lowest
  require lookup.cells.layout is :between_notes(own) and identical(own, thresholds)
  require every i, end in ends { end == scale.exact_pitch(first + i + 1) - lowest - 1 }
  require 0 <= offset <= scale.exact_pitch(first + lookup.pitches.size - 1) - lowest

  claim lookup.finds_cell(offset)

  (repeats, phase, last) = (offset / scale.period, offset % scale.period, lookup.pitches.size - 1)
  scale.pitches_repeat(first, 1)

  prove 0 <= repeats * scale.degrees.size and phase <= offset
  prove every cell in 0..=ends.size {
    if is_count_below(ends, phase, cell) {
      lookup.is_folded(offset, repeats * scale.degrees.size + cell, cell, phase)
    }
  } by {
    (below, sample) = (repeats * scale.degrees.size + cell, lowest + offset)
    scale.pitches_repeat(first + cell, repeats)
    scale.pitches_repeat(first + cell + 1, repeats)
    if below > last { scale.notes_rise(first + last, first + below) }
  }
}

proof fn Fold.even_lane_fits(self, rates: Rates, offset: Int) {
  require @cells.layout is :equal(own) and own == rates
  require 0 <= offset <= max(@highest - @origin, 0)

  spec below = rates.cell(offset)
  spec repeats = rates.repeat(offset)

  claim 0 <= repeats <= i32.max_value() and 0 <= repeats * @period <= offset
  claim 0 <= repeats * @notes_per_repeat <= below <= i32.max_value()
  claim @lookup()
    .is_folded(offset, below, below - repeats * @notes_per_repeat, offset - repeats * @period)

  prove @lookup().finds_cell(offset)
}

proof fn Fold.searched_lane_fits(self, thresholds: Thresholds, offset: Int, cell: Int) {
  require @cells.layout is :between_notes(own) and identical(own, thresholds)
  require 0 <= offset <= max(@highest - @origin, 0)
  require is_count_below(thresholds.items(), offset % @period, cell)

  claim @lookup()
    .is_folded(offset, offset / @period * @notes_per_repeat + cell, cell, offset % @period)
}

proof fn quotient_is_close(offset: Int, period: Int, reciprocal: Int, notes_per_repeat: Int) {
  require 0 <= offset <= i32.max_value(), 1 <= notes_per_repeat <= period
  require reciprocal == u32.max_value() / period

  spec quotient = (offset * reciprocal) >> 32

  claim 0 <= quotient <= offset and 0 <= quotient * period <= offset < (quotient + 2) * period
  claim offset / period
    == if offset - quotient * period >= period { quotient + 1 } else { quotient }
  claim 0 <= offset / period * notes_per_repeat <= offset

  // The reciprocal is short by at most 1, which costs under half a repeat in 2^31 microvolts.
  prove (1 << 32) - period <= reciprocal * period < 1 << 32
}

proof fn Fold.clamping_keeps_place(self, sample: Int, below: Int, past: Int) {
  require is_place(@pitches, @cells.widest_band, max(min(sample, @highest), @origin), below, past)

  claim is_place(@pitches, @cells.widest_band, sample, below, past)
}

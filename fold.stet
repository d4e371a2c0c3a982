// The first pass. It folds a row of samples into one repeat of the scale, and finds each one's
// nearest note by comparing it with one of that repeat's boundaries.

part proofs/fold

import ./cells { Cells, Rates, repeated }
import ./rows
import ./rules { are_rising, boundary_above }
import ./scale { Note, Scale }
import ./thresholds { Thresholds, is_count_below }
import ./voltage { max_microvolts }

// A table of this many boundaries fits in registers, so it's read without a gather.
const small_table = 16

// Repeats are counted from `origin`, which is near the lowest note, so nothing in them is negative.
pub type Fold {
  origin: i32,
  highest: i32,
  period: i32,
  // This is 2^32 / period, less at most 1.
  reciprocal: u32,
  notes_per_repeat: i32,
  pub readonly cells: Cells,
  // The boundaries of the first cells, measured from `origin`, and then any padding.
  boundaries: List<i32>,
  // The notes that it was made for.
  pub readonly pitches: ProofOnly<List<Int>>,
} where boundaries.size >= small_table
  claim are_rising(@pitches) and has_room(@pitches, @cells.widest_band)
  claim @highest == @pitches[@pitches.size - 1] and @highest - @origin <= i32.max_value()
  claim @pitches.size == 1 or @origin <= boundary_above(@pitches, 0) - @cells.widest_band
  claim 1 <= @notes_per_repeat <= @period <= max_microvolts
  claim @reciprocal == u32.max_value() / @period
  claim match @cells.layout {
    :equal(rates) => rates.are_for(@notes_per_repeat, @period)
    :between_notes(thresholds) => thresholds.covers(@period)
  }

  claim every offset in 0..=max(@highest - @origin, 0) { @lookup().finds_cell(offset) }

// Where each sample of a row is in the scale.
pub data Places<lanes> {
  // The index of the note that's just below the boundary in the sample's cell.
  below: [i32; lanes],
  // How many microvolts the sample is above that boundary. At 0 or less, the lower note is nearer.
  past: [i32; lanes],
}

// Says that a dead band on each boundary leaves the notes themselves outside it.
spec fn has_room(pitches: [Int], band: Int) -> Bool {
  band >= 0 and every i in 0..pitches.size - 1 { pitches[i + 1] - pitches[i] > 2 * band }
}

// Says what the second pass may rely on, for a dead band up to `band`. The sample is well clear of
// every boundary but the one above `below`, and `past` is exact if it's close to that one.
pub spec fn is_place(pitches: [Int], band: Int, sample: Int, below: Int, past: Int) -> Bool {
  last = pitches.size - 1
  if not (0 <= below <= last) { return false }
  if below > 0 and sample <= boundary_above(pitches, below - 1) + band { return false }
  if below < last - 1 and sample > boundary_above(pitches, below + 1) - band { return false }
  if below == last { return past <= -band }

  distance = sample - boundary_above(pitches, below)
  past == distance or max(past, distance) <= -band or min(past, distance) > band
}

// A row of samples that has been folded.
data Folded<lanes> {
  // Each sample's cell, counted from `origin`.
  below: [i32; lanes],
  // Its cell and its voltage, less some whole repeats.
  cells: [i32; lanes],
  phases: [i32; lanes],
}

// Takes the first and last of the notes that a voltage may choose.
pub fn Fold.new(scale: Scale, lowest_note: Note, highest_note: Note) -> Fold {
  require lowest_note <= highest_note
  proved require -max_microvolts <= scale.exact_pitch(lowest_note)
  proved require scale.exact_pitch(highest_note) <= max_microvolts

  claim never panics
  claim are_pitches_of(result.pitches, scale, lowest_note)
  claim result.pitches.size == highest_note - lowest_note + 1

  spec listed = range_list(lowest_note, highest_note + 1).map(note => scale.exact_pitch(note))
  proof pitches_are_rising(listed, scale, lowest_note)
  proof scale.degrees_fit_in_period()

  (lowest, highest) = (scale.pitch(lowest_note), scale.pitch(highest_note))
  count = min(scale.degrees.size, Int(highest_note) - Int(lowest_note) + 1)
  proof first_repeat_rises(scale, lowest_note, count)
  pitches = scale.pitches_from(lowest_note, count + 1).map(pitch => pitch - lowest)
  halfway = List.filled_by(count, i => (pitches[i] + pitches[i + 1]) / 2)
  prove every i, pitch in pitches { pitch == scale.exact_pitch(lowest_note + i) - lowest }
  prove every i, boundary in halfway { boundary == boundary_in(scale, lowest_note + i) - lowest }
  prove every boundary in halfway { 0 <= boundary < scale.period }
  cells = Cells(pitches, halfway, scale.period, highest - lowest)
  origin = lowest + cells.origin
  proof every_step_has_room(scale, lowest_note, listed.size, count, cells.widest_band)
  proof if cells.layout is :equal(rates) {
    repeat_is_whole(scale, lowest_note, count)
    prove highest >= origin or count == 1
    overrun_is_short(rates, count, scale.period, highest - origin)
  }

  // The rate of repeats is the rougher of the two, so `fold_evenly` can leave a sample a little way
  // into the second repeat.
  overrun = match cells.layout {
    :equal(rates) => ((highest - origin) * (rates.cells - rates.repeats * count)).ceil_div(1 << 32)
    :between_notes(_) => 0
  }

  prove 0 <= overrun <= count
  prove every i in 0..count { 0 <= halfway[i] - cells.origin <= scale.period }
  var boundaries = List.filled(max(count + overrun, small_table), i32(0))
  for cell in 0..count {
    invariant every i in 0..cell { boundaries[i] == halfway[i] - cells.origin }

    boundaries[cell] = i32(halfway[cell] - cells.origin)
  }

  for cell in 0..overrun {
    invariant every i in 0..count { boundaries[i] == halfway[i] - cells.origin }
    invariant every i in 0..count + cell {
      boundaries[i] >= 0 and boundaries[i] == boundary_in(scale, lowest_note + i) - origin
    }

    proof boundaries_repeat(scale, lowest_note + cell, 1)
    boundaries[count + cell] = i32(boundaries[cell] + scale.period)
  }

  spec lookup = Lookup {
    pitches: listed,
    origin,
    period: scale.period,
    notes_per_repeat: scale.degrees.size,
    cells,
    boundaries,
  }

  prove every offset in 0..=max(highest - origin, 0) { lookup.finds_cell(offset) } by {
    if cells.layout is :equal(rates) {
      equal_cell_is_found(lookup, scale, lowest_note, halfway, rates, overrun, offset)
    }

    if cells.layout is :between_notes(thresholds) {
      searched_cell_is_found(lookup, scale, lowest_note, thresholds, offset)
    }
  }

  Fold {
    origin: i32(origin),
    highest: i32(highest),
    period: i32(scale.period),
    reciprocal: u32.max_value() / u32(scale.period),
    notes_per_repeat: i32(scale.degrees.size),
    cells,
    boundaries,
    pitches: proof_only(listed),
  }
}

// Nothing wraps here or in the two ways of folding. The wrapping operators only keep guards out of
// the vector code.
pub inline fn Fold.place<lanes>(self, samples: [i32; lanes]) -> Places<lanes> {
  claim never panics
  claim every k in 0..lanes {
    is_place(@pitches, @cells.widest_band, samples[k], result.below[k], result.past[k])
  }

  // A sample beyond the range gets the note at that end.
  var offsets = [i32(0); lanes], past = [i32(0); lanes]
  for k in 0..lanes {
    offsets[k] = max(min(samples[k], @highest), @origin) -% @origin
  }

  folded = match @cells.layout {
    :equal(rates) => @fold_evenly(rates, offsets)
    :between_notes(thresholds) => @fold_and_search(thresholds, offsets)
  }

  if lanes > 1 and @boundaries.size == small_table {
    boundaries = rows.load<small_table>(@boundaries, 0)
    for k in 0..lanes {
      past[k] = folded.phases[k] -% boundaries[folded.cells[k] & (small_table - 1)]
    }
  } else {
    boundaries = rows.gather(@boundaries, folded.cells)
    for k in 0..lanes { past[k] = folded.phases[k] -% boundaries[k] }
  }

  prove every k in 0..lanes {
    is_place(@pitches, @cells.widest_band, samples[k], folded.below[k], past[k])
  } by {
    @clamping_keeps_place(samples[k], folded.below[k], past[k])
  }

  Places { below: folded.below, past }
}

// The cell and the repeat are found separately, so that neither waits for the other.
inline fn Fold.fold_evenly<lanes>(self, rates: Rates, offsets: [i32; lanes]) -> Folded<lanes> {
  proved require @cells.layout is :equal(own) and own == rates
  proved require every offset in offsets { 0 <= offset <= max(@highest - @origin, 0) }

  claim never panics
  claim every k in 0..lanes {
    @lookup().is_folded(offsets[k], result.below[k], result.cells[k], result.phases[k])
  }

  var below = [i32(0); lanes], cells = [i32(0); lanes], phases = [i32(0); lanes]
  for k in 0..lanes {
    proof @even_lane_fits(rates, offsets[k])
    below[k] = i32((Int(offsets[k]) * Int(rates.cells)) >> 32)
    repeats = i32((Int(offsets[k]) * Int(rates.repeats)) >> 32)
    cells[k] = below[k] -% repeats *% @notes_per_repeat
    phases[k] = offsets[k] -% repeats *% @period
  }

  Folded { below, cells, phases }
}

inline fn Fold.fold_and_search<lanes>(
  self,
  thresholds: Thresholds,
  offsets: [i32; lanes],
) -> Folded<lanes> {
  proved require @cells.layout is :between_notes(own) and identical(own, thresholds)
  proved require every offset in offsets { 0 <= offset <= max(@highest - @origin, 0) }

  claim never panics
  claim every k in 0..lanes {
    @lookup().is_folded(offsets[k], result.below[k], result.cells[k], result.phases[k])
  }

  var below = [i32(0); lanes], phases = [i32(0); lanes]
  for k in 0..lanes {
    invariant every j in 0..k {
      phases[j] == offsets[j] % @period and below[j] == offsets[j] / @period * @notes_per_repeat
    }

    proof quotient_is_close(offsets[k], @period, @reciprocal, @notes_per_repeat)

    // Vectors can't divide. This quotient is either right, or one too small.
    quotient = i32.wrap((u64(u32.wrap(offsets[k])) * u64(@reciprocal)) >> 32)
    remainder = offsets[k] -% quotient *% @period
    is_short = remainder >= @period
    phases[k] = if is_short { remainder -% @period } else { remainder }
    below[k] = (if is_short { quotient +% 1 } else { quotient }) *% @notes_per_repeat
  }

  cells = thresholds.count_below(phases)
  prove every k in 0..lanes {
    @lookup().is_folded(offsets[k], below[k] + cells[k], cells[k], phases[k])
  } by {
    @searched_lane_fits(thresholds, offsets[k], cells[k])
  }

  for k in 0..lanes { below[k] = below[k] +% cells[k] }
  Folded { below, cells, phases }
}

// Returns the index of the note that's nearest to each sample.
pub inline fn Places.nearest(self) -> [i32; lanes] {
  claim every k in 0..lanes { result[k] == @below[k] +% i32(@past[k] > 0) }

  var notes = [i32(0); lanes]
  for k in 0..lanes { notes[k] = @below[k] +% i32(@past[k] > 0) }
  notes
}

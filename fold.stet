// The first pass. It folds a row of samples into one repeat of the scale, and finds each one's
// nearest note by comparing it with one of that repeat's boundaries.

import ./cells { Cells, Rates }
import ./rows
import ./scale { Note, Scale }
import ./thresholds { Thresholds }
import ./voltage { max_microvolts }

// A table of this many boundaries fits in registers, so it's read without a gather.
const small_table = 16

// Repeats are counted from `origin`, which is near the lowest playable note, so nothing in them is
// negative.
pub type Fold {
  origin: i32,
  highest: i32,
  period: i32,
  // This is 2^32 / period, less at most 1.
  reciprocal: u32,
  notes_per_repeat: i32,
  pub readonly cells: Cells,
  // The boundaries of the first cells, measured from `origin`, and then any padding.
  boundaries: List<i32>,
} where boundaries.size >= small_table

// Where each sample of a row is in the scale.
pub data Places<lanes> {
  // The index of the note that's just below the boundary in the sample's cell.
  below: [i32; lanes],
  // How many microvolts the sample is above that boundary. At 0 or less, the lower note is nearer.
  past: [i32; lanes],
}

// A row of samples that has been folded.
data Folded<lanes> {
  // Each sample's cell, counted from `origin`.
  below: [i32; lanes],
  // Its cell and its voltage, less some whole repeats.
  cells: [i32; lanes],
  phases: [i32; lanes],
}

// Takes the first and last of the scale's playable notes.
pub fn Fold.new(scale: Scale, lowest_note: Note, highest_note: Note) -> Fold {
  require lowest_note <= highest_note
  proved require -max_microvolts <= scale.exact_pitch(lowest_note)
  proved require scale.exact_pitch(highest_note) <= max_microvolts

  (lowest, highest) = (scale.pitch(lowest_note), scale.pitch(highest_note))
  count = min(scale.degrees.size, Int(highest_note) - Int(lowest_note) + 1)
  proof scale.notes_rise(lowest_note + count - 1, highest_note)
  proof scale.notes_rise(lowest_note + count, lowest_note + count - 1 + scale.degrees.size)
  proof scale.pitches_repeat(lowest_note + count - 1, 1)
  pitches = scale.pitches_from(lowest_note, count + 1).map(pitch => pitch - lowest)
  halfway = List.filled_by(count, i => (pitches[i] + pitches[i + 1]) / 2)
  cells = Cells(pitches, halfway, scale.period, highest - lowest)
  origin = lowest + cells.origin

  // The rate of repeats is the rougher of the two, so `fold_evenly` can leave a sample a little way
  // into the second repeat.
  overrun = match cells.layout {
    :equal(rates) => ((highest - origin) * (rates.cells - rates.repeats * count)).ceil_div(1 << 32)
    :between_notes(_) => 0
  }

  var boundaries = List.filled(max(count + overrun, small_table), i32(0))
  for cell in 0..count { boundaries[cell] = i32(halfway[cell] - cells.origin) }
  for cell in 0..overrun {
    boundaries[count + cell] = i32(boundaries[cell] + scale.period)
  }

  Fold {
    origin: i32(origin),
    highest: i32(highest),
    period: i32(scale.period),
    reciprocal: u32.max_value() / u32(scale.period),
    notes_per_repeat: i32(scale.degrees.size),
    cells,
    boundaries,
  }
}

// Nothing wraps here or in the two ways of folding, since no value is further from 0 than
// `highest - origin` or two periods, which are under 2^31. The wrapping operators only keep guards
// out of the vector code.
pub inline fn Fold.place<lanes>(self, samples: [i32; lanes]) -> Places<lanes> {
  // A sample beyond the range gets the note at that end.
  var offsets = [i32(0); lanes], past = [i32(0); lanes]
  for k in 0..lanes {
    offsets[k] = max(min(samples[k], @highest), @origin) -% @origin
  }

  folded = match @cells.layout {
    :equal(rates) => @fold_evenly(rates, offsets)
    :between_notes(thresholds) => @fold_and_search(thresholds, offsets)
  }

  if lanes > 1 and @boundaries.size == small_table {
    boundaries = rows.load<small_table>(@boundaries, 0)
    for k in 0..lanes {
      past[k] = folded.phases[k] -% boundaries[folded.cells[k] & (small_table - 1)]
    }
  } else {
    boundaries = rows.gather(@boundaries, folded.cells)
    for k in 0..lanes { past[k] = folded.phases[k] -% boundaries[k] }
  }

  Places { below: folded.below, past }
}

// The cell and the repeat are found separately, so that neither waits for the other.
inline fn Fold.fold_evenly<lanes>(self, rates: Rates, offsets: [i32; lanes]) -> Folded<lanes> {
  var below = [i32(0); lanes], cells = [i32(0); lanes], phases = [i32(0); lanes]
  for k in 0..lanes {
    below[k] = i32((Int(offsets[k]) * Int(rates.cells)) >> 32)
    repeats = i32((Int(offsets[k]) * Int(rates.repeats)) >> 32)
    cells[k] = below[k] -% repeats *% @notes_per_repeat
    phases[k] = offsets[k] -% repeats *% @period
  }

  Folded { below, cells, phases }
}

inline fn Fold.fold_and_search<lanes>(
  self,
  thresholds: Thresholds,
  offsets: [i32; lanes],
) -> Folded<lanes> {
  var below = [i32(0); lanes], phases = [i32(0); lanes]
  for k in 0..lanes {
    // Vectors can't divide. This quotient is either right, or one too small.
    quotient = i32.wrap((u64(u32.wrap(offsets[k])) * u64(@reciprocal)) >> 32)
    remainder = offsets[k] -% quotient *% @period
    is_short = remainder >= @period
    phases[k] = if is_short { remainder -% @period } else { remainder }
    below[k] = (if is_short { quotient +% 1 } else { quotient }) *% @notes_per_repeat
  }

  cells = thresholds.count_below(phases)
  for k in 0..lanes { below[k] = below[k] +% cells[k] }
  Folded { below, cells, phases }
}

// Returns the index of the note that's nearest to each sample.
pub inline fn Places.nearest(self) -> [i32; lanes] {
  var notes = [i32(0); lanes]
  for k in 0..lanes { notes[k] = @below[k] +% i32(@past[k] > 0) }
  notes
}

// The first pass. It folds a row of samples into one repeat of the scale, and finds each one's
// nearest note by comparing it with one of that repeat's boundaries.

import ./cells { Cells }
import ./rows
import ./scale { Note, Scale }

// A table of this many boundaries fits in registers, so it's read without a gather.
const small_table = 16

// Repeats are counted from `origin`, which is near the lowest playable note, so nothing in them is
// negative.
pub type Fold {
  origin: i32,
  highest: i32,
  period: u32,
  // This is 2^32 / period, less at most 1.
  reciprocal: u32,
  notes_per_repeat: i32,
  pub readonly cells: Cells,
  // Each cell's boundary, measured from `origin`, and then any padding.
  boundaries: List<i32>,
} where boundaries.size >= small_table

// Where each sample of a row is in the scale.
pub data Places<lanes> {
  // The index of the note that's just below the boundary in the sample's cell.
  below: [i32; lanes],
  // How many microvolts the sample is above that boundary. At 0 or less, the lower note is nearer.
  past: [i32; lanes],
}

// Takes the first and last of the scale's playable notes.
pub fn Fold.new(scale: Scale, lowest_note: Note, highest_note: Note) -> Fold {
  require lowest_note <= highest_note

  lowest = scale.pitch(lowest_note)
  count = min(scale.degrees.size, Int(highest_note) - Int(lowest_note) + 1)
  pitches = List.filled_by(count + 1, i => scale.pitch(i32(lowest_note + i)) - lowest)
  halfway = List.filled_by(count, i => (pitches[i] + pitches[i + 1]) / 2)
  cells = Cells(pitches, halfway, scale.period)
  boundaries = List.filled_by(max(count, small_table), cell => {
    if cell < count { i32(halfway[cell] - cells.origin) } else { i32(0) }
  })

  Fold {
    origin: i32(lowest + cells.origin),
    highest: i32(scale.pitch(highest_note)),
    period: u32(scale.period),
    reciprocal: u32.max_value() / u32(scale.period),
    notes_per_repeat: i32(scale.degrees.size),
    cells,
    boundaries,
  }
}

// No value here exceeds `highest - origin`, which is under 2^32, so the wrapping operators only
// keep guards out of the vector code and change its sign.
pub inline fn Fold.place<lanes>(self, samples: [i32; lanes]) -> Places<lanes> {
  var phases = [i32(0); lanes], below = [i32(0); lanes]
  for k in 0..lanes {
    // A sample beyond the range gets the note at that end.
    offset = u32.wrap(max(min(samples[k], @highest), @origin) -% @origin)

    // Vectors can't divide. This quotient is either right, or one too small.
    quotient = u32((u64(offset) * u64(@reciprocal)) >> 32)
    remainder = offset -% quotient *% @period
    is_short = remainder >= @period
    phases[k] = i32.wrap(if is_short { remainder -% @period } else { remainder })
    below[k] = i32.wrap(if is_short { quotient +% 1 } else { quotient }) *% @notes_per_repeat
  }

  cells = @cells.locate(phases)
  var past = [i32(0); lanes]
  if lanes > 1 and @boundaries.size == small_table {
    boundaries = rows.load<small_table>(@boundaries, 0)
    for k in 0..lanes {
      past[k] = phases[k] -% boundaries[cells[k] & (small_table - 1)]
    }
  } else {
    boundaries = rows.gather(@boundaries, cells)
    for k in 0..lanes { past[k] = phases[k] -% boundaries[k] }
  }

  for k in 0..lanes { below[k] = below[k] +% cells[k] }
  Places { below, past }
}

// Returns the index of the note that's nearest to each sample.
pub inline fn Places.nearest(self) -> [i32; lanes] {
  var notes = [i32(0); lanes]
  for k in 0..lanes { notes[k] = @below[k] +% i32(@past[k] > 0) }
  notes
}

// The first pass. It folds a block of samples into one repeat of the scale, and finds each one's
// nearest note by comparing it with that repeat's boundaries.

import ./scale { Scale }
import ./thresholds { Thresholds }

// Repeats are counted from the lowest playable note, so nothing in them is negative.
pub type Fold {
  lowest: i32,
  highest: i32,
  period: u32,
  // This is 2^32 / period, less at most 1.
  reciprocal: u32,
  notes_per_repeat: u32,
  // The boundaries in the first repeat, measured from `lowest`.
  thresholds: Thresholds,
}

// Takes the pitches of the scale's playable notes, and the boundary above each.
pub fn Fold.new(scale: Scale, pitches: [i32], boundaries: [i32]) -> Fold {
  require pitches.size > 0, boundaries.size == pitches.size

  lowest = pitches[0]
  first_repeat = boundaries[..min(scale.degrees.size, pitches.size - 1)]
  Fold {
    lowest,
    highest: pitches[pitches.size - 1],
    period: u32(scale.period),
    reciprocal: u32.max_value() / u32(scale.period),
    notes_per_repeat: u32(scale.degrees.size),
    thresholds: Thresholds.new(first_repeat.map(boundary => boundary - lowest), scale.period),
  }
}

// Returns the index of the note that's nearest to each sample.
//
// Nothing here wraps, since no value exceeds `highest - lowest`, which is under 2^31. The wrapping
// operators only keep guards out of the vector code.
pub inline fn Fold.nearest<lanes>(self, samples: [i32; lanes]) -> [u32; lanes] {
  var phases = [i32(0); lanes], notes = [u32(0); lanes]
  for k in 0..lanes {
    // A sample beyond the range gets the note at that end.
    offset = u32.wrap(min(max(samples[k], @lowest), @highest) -% @lowest)

    // Vectors can't divide. This quotient is either right, or one too small.
    quotient = u32((u64(offset) * u64(@reciprocal)) >> 32)
    remainder = offset -% quotient *% @period
    is_short = remainder >= @period
    phases[k] = i32.wrap(if is_short { remainder -% @period } else { remainder })
    notes[k] = (if is_short { quotient +% 1 } else { quotient }) *% @notes_per_repeat
  }

  steps = @thresholds.count_below(phases)
  for k in 0..lanes { notes[k] = notes[k] +% steps[k] }
  notes
}

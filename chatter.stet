// The second pass. It suppresses chatter, by holding a note until a sample is more than the dead
// band past one of its boundaries.

import ./tuning { Tuning }
import ./voltage { max_microvolts }

// In microvolts.
pub type DeadBand = Int where 0 <= it <= max_microvolts

// The samples that keep a note held. Both ends are included.
pub type Window { low: i32, high: i32 }

pub inline fn Window.around(tuning: Tuning, note: u32, dead_band: DeadBand) -> Window {
  boundaries = tuning.boundaries
  Window {
    low: if note == 0 { i32.min_value() } else { i32(boundaries[note - 1] + 1 - dead_band) },
    high: if note == boundaries.size - 1 {
      i32.max_value()
    } else {
      i32(boundaries[note] + dead_band)
    },
  }
}

pub inline fn Window.has(self, sample: i32) -> Bool { (@low <= sample) & (sample <= @high) }

// Takes the note that's held before a block, and the nearest note to each of its samples. Returns
// the notes to play, and which of them are changes.
pub inline fn suppress<lanes>(
  tuning: Tuning,
  dead_band: DeadBand,
  held: u32,
  samples: [i32; lanes],
  nearest: [u32; lanes],
) -> ([u32; lanes], [Bool; lanes]) {
  var chosen = nearest, changes = [false; lanes], note = held
  for k in 0..lanes {
    changes[k] = not Window.around(tuning, note, dead_band).has(samples[k])
    if changes[k] { note = nearest[k] }
    chosen[k] = note
  }

  (chosen, changes)
}

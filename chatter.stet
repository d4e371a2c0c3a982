// The second pass. It suppresses chatter, by holding a note until a sample is more than the dead
// band past one of its boundaries.

import ./rows
import ./tuning { Tuning }
import ./voltage { max_microvolts }

// In microvolts.
pub type DeadBand = Int where 0 <= it <= max_microvolts

// The samples that keep a note held. Both ends are included.
pub data Window { low: i32, high: i32 }

pub inline fn Window.around(tuning: Tuning, note: u32, dead_band: DeadBand) -> Window {
  boundaries = tuning.boundaries
  Window {
    low: if note == 0 { i32.min_value() } else { i32(boundaries[note - 1] + 1 - dead_band) },
    high: if note == boundaries.size - 1 {
      i32.max_value()
    } else {
      i32(boundaries[note] + dead_band)
    },
  }
}

pub inline fn Window.has(self, sample: i32) -> Bool { (@low <= sample) & (sample <= @high) }

pub inline fn Window.has_all<lanes>(self, samples: [i32; lanes]) -> Bool {
  var outside: u32 = 0
  for k in 0..lanes {
    outside |= if @has(samples[k]) { 0 } else { u32(1) << k }
  }

  outside == 0
}

// Takes the note that's held before a block, and the nearest note to each of its samples. Returns
// the notes to play.
//
// Each note depends on the one before it, which vectors can't follow. So they find the samples
// where a hold would begin if the nearest notes were all played, and only those holds are followed.
pub inline fn suppress<lanes>(
  tuning: Tuning,
  dead_band: DeadBand,
  held: u32,
  samples: [i32; lanes],
  nearest: [u32; lanes],
) -> [u32; lanes] {
  previous = rows.shift_in(held, nearest)
  starts = shallow_crossings(tuning, dead_band, samples, previous, nearest)
  var chosen = nearest, k = 0
  while k < lanes and (starts >> k) != 0 {
    k += (starts >> k).trailing_zeros()
    note = previous[k]
    window = Window.around(tuning, note, dead_band)
    while k < lanes and window.has(samples[k]) {
      chosen[k] = note
      k += 1
    }

    // Sample k ended the hold, and gets its nearest note. So the later bits are still right.
    k += 1
  }

  chosen
}

// Sets a bit for each sample that has left the previous note by no more than the dead band.
inline fn shallow_crossings<lanes>(
  tuning: Tuning,
  dead_band: DeadBand,
  samples: [i32; lanes],
  previous: [u32; lanes],
  nearest: [u32; lanes],
) -> u32 {
  var sides = previous
  for k in 0..lanes { sides[k] = previous[k] -% u32(nearest[k] < previous[k]) }
  crossed = rows.gather(tuning.boundaries, sides)

  // Only the highest note's boundary can wrap, and no sample crosses that one.
  band = i32(dead_band)
  var found: u32 = 0
  for k in 0..lanes {
    is_close = (crossed[k] -% band < samples[k]) & (samples[k] <= crossed[k] +% band)
    found |= if is_close & (nearest[k] != previous[k]) { u32(1) << k } else { 0 }
  }

  found
}

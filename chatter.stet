// The second pass. It suppresses chatter, by holding a note until a sample is more than the dead
// band past one of its boundaries.

import ./fold { Places }
import ./rows
import ./tuning { Tuning }
import ./voltage { max_microvolts }

// In microvolts.
pub type DeadBand = Int where 0 <= it <= max_microvolts

// The samples that keep a note held. Both ends are included. A boundary is halfway between two
// notes, and belongs to the lower one.
pub data Window { low: i32, high: i32 }

pub inline fn Window.around(tuning: Tuning, note: Size, dead_band: DeadBand) -> Window {
  require note < tuning.pitches.size

  (pitches, band) = (tuning.pitches, i32(dead_band))
  var window = Window { low: i32.min_value(), high: i32.max_value() }
  if note > 0 {
    window.low = ((pitches[note - 1] + pitches[note]) >> 1) + (1 - band)
  }

  if note < pitches.size - 1 {
    window.high = ((pitches[note] + pitches[note + 1]) >> 1) + band
  }

  window
}

pub inline fn Window.has(self, sample: i32) -> Bool { (@low <= sample) & (sample <= @high) }

pub inline fn Window.has_all(self, first: [i32; 8], second: [i32; 8]) -> Bool {
  var outside: u32 = 0
  for k in 0..8 {
    is_outside = (min(first[k], second[k]) < @low) | (max(first[k], second[k]) > @high)
    outside |= if is_outside { u32(1) << k } else { 0 }
  }

  outside == 0
}

// Takes the note that's held before a row, and where the row's samples are. Returns the notes to
// play.
pub inline fn suppress<lanes>(
  tuning: Tuning,
  dead_band: DeadBand,
  held: i32,
  samples: [i32; lanes],
  places: Places<lanes>,
) -> [i32; lanes] {
  if dead_band <= tuning.fold.cells.widest_band {
    choose_by_carry(dead_band, held, places)
  } else {
    follow_holds(tuning, dead_band, held, samples, places.nearest())
  }
}

// This is for a dead band that stays inside the cells, and it takes no branches.
//
// A sample then gets one of the two notes around its cell's boundary, of which one is odd and one
// is even. It's only in doubt if it's inside the dead band, and the farther of its two notes is one
// of the previous sample's. Either that note was played and is held, or its neighbor was and gives
// way to the nearer note. In both cases the new note is odd if the previous one was. So oddness
// passes along a run of doubtful samples just as a carry does, and one addition settles them all.
inline fn choose_by_carry<lanes>(
  dead_band: DeadBand,
  held: i32,
  places: Places<lanes>,
) -> [i32; lanes] {
  nearest = places.nearest()
  previous_below = rows.shift_in(held, places.below)
  band = u32(dead_band)
  var farther = [i32(0); lanes], doubtful: u32 = 0, odd: u32 = 0
  for k in 0..lanes {
    // Wrapping makes each of these tests of a range into one comparison.
    farther[k] = places.below[k] +% i32(places.past[k] <= 0)
    is_in_band = u32.wrap(places.past[k]) +% (band -% 1) < 2 * band
    was_candidate = u32.wrap(farther[k] -% previous_below[k]) < 2
    doubtful |= if is_in_band & was_candidate { u32(1) << k } else { 0 }
  }

  for k in 0..lanes {
    odd |= if nearest[k] & 1 != 0 { u32(1) << k } else { 0 }
  }

  // An odd sample that isn't in doubt starts a carry. The one out of the last lane isn't needed.
  sum = (odd | doubtful) +% (odd & ~doubtful) +% u32(held & 1)
  held_back = doubtful & ~(sum ^ odd)
  var chosen = [i32(0); lanes]
  for k in 0..lanes {
    chosen[k] = if (held_back >> k) & 1 != 0 { farther[k] } else { nearest[k] }
  }

  chosen
}

// This is for any dead band.
//
// Each note depends on the one before it, which vectors can't follow. So they find the samples
// where a hold would begin if the nearest notes were all played, and only those holds are followed.
inline fn follow_holds<lanes>(
  tuning: Tuning,
  dead_band: DeadBand,
  held: i32,
  samples: [i32; lanes],
  nearest: [i32; lanes],
) -> [i32; lanes] {
  previous = rows.shift_in(held, nearest)
  starts = shallow_crossings(tuning, dead_band, samples, previous, nearest)
  var chosen = nearest, k = 0
  while k < lanes and (starts >> k) != 0 {
    k += (starts >> k).trailing_zeros()
    note = previous[k]
    window = Window.around(tuning, note, dead_band)
    while k < lanes and window.has(samples[k]) {
      chosen[k] = note
      k += 1
    }

    // Sample k ended the hold, and gets its nearest note. So the later bits are still right.
    k += 1
  }

  chosen
}

// Sets a bit for each sample that has left the previous note by no more than the dead band.
inline fn shallow_crossings<lanes>(
  tuning: Tuning,
  dead_band: DeadBand,
  samples: [i32; lanes],
  previous: [i32; lanes],
  nearest: [i32; lanes],
) -> u32 {
  var neighbors = [i32(0); lanes]
  for k in 0..lanes {
    neighbors[k] = previous[k] +% i32(nearest[k] > previous[k]) -% i32(nearest[k] < previous[k])
  }

  // Pitches and dead bands are within 1,000 V, so none of this wraps.
  (left, entered) = (rows.gather(tuning.pitches, previous), rows.gather(tuning.pitches, neighbors))
  band = i32(dead_band)
  var found: u32 = 0
  for k in 0..lanes {
    crossed = (left[k] +% entered[k]) >> 1
    is_close = (crossed -% band < samples[k]) & (samples[k] <= crossed +% band)
    found |= if is_close & (nearest[k] != previous[k]) { u32(1) << k } else { 0 }
  }

  found
}

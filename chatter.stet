// The second pass. It suppresses chatter, by holding a note until a sample is more than the dead
// band past one of its boundaries.

part proofs/chatter

import ./fold { Places, is_place }
import ./rows { half_row }
import ./rules { are_rising, follows, is_nearest, keeps }
import ./tuning { Tuning }
import ./voltage { max_microvolts }

// In microvolts.
pub type DeadBand = Int where 0 <= it <= max_microvolts

// The samples that keep a note held. Both ends are included. A boundary is halfway between two
// notes, and belongs to the lower one.
pub data Window { low: i32, high: i32 }

pub spec fn Window.is_around(self, pitches: [Int], note: Int, dead_band: Int) -> Bool {
  every sample: i32 {
    (@low <= sample <= @high) == keeps(pitches, dead_band, note, sample)
  }
}

pub inline fn Window.around(tuning: Tuning, note: Size, dead_band: DeadBand) -> Window {
  require note < tuning.pitches.size

  claim never panics
  claim result.is_around(tuning.pitches, note, dead_band)

  (pitches, band) = (tuning.pitches, i32(dead_band))
  var window = Window { low: i32.min_value(), high: i32.max_value() }
  if note > 0 {
    window.low = ((pitches[note - 1] + pitches[note]) >> 1) + (1 - band)
  }

  if note < pitches.size - 1 {
    window.high = ((pitches[note] + pitches[note + 1]) >> 1) + band
  }

  window
}

pub inline fn Window.has(self, sample: i32) -> Bool { (@low <= sample) & (sample <= @high) }

pub inline fn Window.has_all(self, first: [i32; half_row], second: [i32; half_row]) -> Bool {
  claim result
    == every k in 0..half_row { @low <= first[k] <= @high and @low <= second[k] <= @high }

  var outside: u32 = 0
  for k in 0..half_row {
    is_outside = (min(first[k], second[k]) < @low) | (max(first[k], second[k]) > @high)
    outside |= if is_outside { u32(1) << k } else { 0 }
  }

  outside == 0
}

// Says that a lane's note follows from the one before it, or from `held` if it's the first.
pub spec fn follows_in_row(
  pitches: [Int],
  dead_band: Int,
  held: Int,
  samples: [i32],
  notes: [i32],
  k: Int,
) -> Bool {
  require 0 <= k < samples.size, notes.size == samples.size

  follows(pitches, dead_band, if k == 0 { held } else { notes[k - 1] }, samples[k], notes[k])
}

// Takes the note that's held before a row, and where the row's samples are. Returns the notes that
// they choose.
pub inline fn suppress<lanes>(
  tuning: Tuning,
  dead_band: DeadBand,
  held: i32,
  samples: [i32; lanes],
  places: Places<lanes>,
) -> [i32; lanes] {
  proved require lanes <= 32, 0 <= held < tuning.pitches.size
  proved require every k in 0..lanes {
    is_place(
      tuning.pitches,
      tuning.fold.cells.widest_band,
      samples[k],
      places.below[k],
      places.past[k],
    )
  }

  claim never panics
  claim terminates
  claim every k in 0..lanes {
    follows_in_row(tuning.pitches, dead_band, held, samples, result, k)
  }

  if dead_band <= tuning.fold.cells.widest_band {
    chosen = choose_by_carry(dead_band, held, places)
    proof parity_settles_row(
      tuning.pitches, tuning.fold.cells.widest_band, dead_band, held, samples, places.below,
      places.past, chosen,
    )
    chosen
  } else {
    follow_holds(tuning, dead_band, held, samples, places.nearest())
  }
}

// This is for a dead band that stays inside the cells, and it takes no branches.
//
// A sample then gets one of the two notes around its cell's boundary, of which one is odd and one
// is even. It's only in doubt if it's inside the dead band, and the farther of its two notes is one
// of the previous sample's. Either that note was chosen and is held, or its neighbor was and gives
// way to the nearer note. In both cases the new note is odd if the previous one was. So oddness
// passes along a run of doubtful samples just as a carry does, and one addition settles them all.
inline fn choose_by_carry<lanes>(
  dead_band: DeadBand,
  held: i32,
  places: Places<lanes>,
) -> [i32; lanes] {
  proved require lanes <= 32, held >= 0
  proved require every below in places.below { 0 <= below < i32.max_value() }

  claim never panics
  claim every k in 0..lanes {
    keeps_parity(dead_band, held, places.below, places.past, result, k)
  }

  nearest = places.nearest()
  previous_below = rows.shift_in(held, places.below)
  band = u32(dead_band)
  var farther = [i32(0); lanes], doubtful: u32 = 0, odd: u32 = 0
  for k in 0..lanes {
    invariant every j in 0..k { farther[j] == farther_note(places.below[j], places.past[j]) }
    invariant every j in 0..32 {
      has_bit(doubtful, j)
        == (j < k and is_in_doubt(dead_band, previous_below[j], places.below[j], places.past[j]))
    }

    // Wrapping makes each of these tests of a range into one comparison.
    farther[k] = places.below[k] +% i32(places.past[k] <= 0)
    is_in_band = u32.wrap(places.past[k]) +% (band -% 1) < 2 * band
    was_candidate = u32.wrap(farther[k] -% previous_below[k]) < 2
    doubtful |= if is_in_band & was_candidate { u32(1) << k } else { 0 }
  }

  for k in 0..lanes {
    invariant every j in 0..32 { has_bit(odd, j) == (j < k and nearest[j] % 2 == 1) }

    odd |= if nearest[k] & 1 != 0 { u32(1) << k } else { 0 }
  }

  held_back = settle(doubtful, odd, u32(held & 1))
  proof bits_of_settled(doubtful, odd, u32(held & 1), held_back)
  var chosen = [i32(0); lanes]
  for k in 0..lanes {
    invariant every j in 0..k {
      chosen[j] == if has_bit(held_back, j) { farther[j] } else { nearest[j] }
    }

    chosen[k] = if (held_back >> k) & 1 != 0 { farther[k] } else { nearest[k] }
  }

  prove every k in 0..lanes {
    (chosen[k] % 2 == 1) == (has_bit(odd, k) != has_bit(held_back, k))
  }

  chosen
}

// Takes a bit for each sample that's in doubt, and for each whose nearest note is odd. Returns a
// bit for each that has to choose its farther note, to be as odd as the note before it.
inline fn settle(doubtful: u32, odd: u32, starts_odd: u32) -> u32 {
  proved require starts_odd <= 1

  claim result == doubtful & (odd ^ (((odd ^ result) <<% 1) | starts_odd)) by bits

  // An odd sample that isn't in doubt starts a carry. The one out of the last lane isn't needed.
  sum = (odd | doubtful) +% (odd & ~doubtful) +% starts_odd
  doubtful & ~(sum ^ odd)
}

// This is for any dead band.
//
// Each note depends on the one before it, which vectors can't follow. So they find the samples
// where a hold would begin if the nearest notes were all chosen, and only those holds are followed.
inline fn follow_holds<lanes>(
  tuning: Tuning,
  dead_band: DeadBand,
  held: i32,
  samples: [i32; lanes],
  nearest: [i32; lanes],
) -> [i32; lanes] {
  proved require lanes <= 32, 0 <= held < tuning.pitches.size
  proved require every k in 0..lanes { is_nearest(tuning.pitches, nearest[k], samples[k]) }

  claim never panics
  claim terminates
  claim every k in 0..lanes {
    follows_in_row(tuning.pitches, dead_band, held, samples, result, k)
  }

  previous = rows.shift_in(held, nearest)
  starts = shallow_crossings(tuning, dead_band, samples, previous, nearest)
  prove every j in 0..lanes {
    has_bit(starts, j) or follows(tuning.pitches, dead_band, previous[j], samples[j], nearest[j])
  }

  var chosen = nearest, k = 0
  while k < lanes and (starts >> k) != 0 {
    invariant every j in 0..min(k, lanes) {
      follows_in_row(tuning.pitches, dead_band, held, samples, chosen, j)
    }

    invariant every j in max(k - 1, 0)..lanes { chosen[j] == nearest[j] }
    decreases lanes + 1 - k

    proof next_set_bit(starts, k)
    k += (starts >> k).trailing_zeros()
    note = previous[k]
    window = Window.around(tuning, note, dead_band)
    while k < lanes and window.has(samples[k]) {
      invariant every j in 0..k {
        follows_in_row(tuning.pitches, dead_band, held, samples, chosen, j)
      }

      // The note that's being held is the one that the previous sample chose.
      invariant note == if k == 0 { held } else { chosen[k - 1] }

      chosen[k] = note
      k += 1
    }

    // Sample k ended the hold, and gets its nearest note. So the later bits are still right.
    k += 1
  }

  chosen
}

// Sets a bit for each sample that has left the previous note by no more than the dead band.
inline fn shallow_crossings<lanes>(
  tuning: Tuning,
  dead_band: DeadBand,
  samples: [i32; lanes],
  previous: [i32; lanes],
  nearest: [i32; lanes],
) -> u32 {
  proved require lanes <= 32, every note in previous { 0 <= note < tuning.pitches.size }
  proved require every k in 0..lanes { is_nearest(tuning.pitches, nearest[k], samples[k]) }

  claim never panics
  claim every k in 0..32 {
    has_bit(result, k)
      == (k < lanes
        and nearest[k] != previous[k]
        and keeps(tuning.pitches, dead_band, previous[k], samples[k]))
  }

  var neighbors = [i32(0); lanes]
  for k in 0..lanes {
    neighbors[k] = previous[k] +% i32(nearest[k] > previous[k]) -% i32(nearest[k] < previous[k])
  }

  // Pitches and dead bands are within 1,000 V, so none of this wraps.
  (left, entered) = (rows.gather(tuning.pitches, previous), rows.gather(tuning.pitches, neighbors))
  band = i32(dead_band)
  var found: u32 = 0
  for k in 0..lanes {
    invariant every j in 0..32 {
      has_bit(found, j)
        == (j < k
          and nearest[j] != previous[j]
          and keeps(tuning.pitches, dead_band, previous[j], samples[j]))
    }

    crossed = (left[k] +% entered[k]) >> 1
    is_close = (crossed -% band < samples[k]) & (samples[k] <= crossed +% band)
    prove nearest[k] == previous[k]
      or is_close == keeps(tuning.pitches, dead_band, previous[k], samples[k])
    found |= if is_close & (nearest[k] != previous[k]) { u32(1) << k } else { 0 }
  }

  found
}

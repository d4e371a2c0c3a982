// The rules for choosing a note, as the package's claims state them. None of this runs.
//
// `pitches` are the playable notes from the lowest up, and a note goes by its index in them.

import ./voltage { max_microvolts }

pub spec fn are_playable(pitches: [Int]) -> Bool {
  pitches.size > 0
    and (every pitch in pitches { -max_microvolts <= pitch <= max_microvolts })
    and every j in 0..pitches.size {
      every i in 0..j { pitches[i] < pitches[j] }
    }
}

// The highest voltage that's no nearer to the next note than to this one.
pub spec fn boundary_above(pitches: [Int], note: Int) -> Int {
  require 0 <= note < pitches.size - 1

  (pitches[note] + pitches[note + 1]).floor_div(2)
}

// Says that a sample is no more than the dead band past either of a note's boundaries.
pub spec fn keeps(pitches: [Int], dead_band: Int, note: Int, sample: Int) -> Bool {
  0 <= note < pitches.size
    and (note == 0 or sample > boundary_above(pitches, note - 1) - dead_band)
    and (note == pitches.size - 1 or sample <= boundary_above(pitches, note) + dead_band)
}

pub spec fn is_nearest(pitches: [Int], note: Int, sample: Int) -> Bool {
  keeps(pitches, 0, note, sample)
}

// Says that `note` is what a sample plays after `previous`.
pub spec fn follows(pitches: [Int], dead_band: Int, previous: Int, sample: Int, note: Int) -> Bool {
  if keeps(pitches, dead_band, previous, sample) {
    note == previous
  } else {
    is_nearest(pitches, note, sample)
  }
}

// The rules for choosing a note, as the package's claims state them. None of this runs.
//
// `pitches` are the notes that a voltage may choose, from the lowest up. A note goes by its index.

import ./voltage { max_microvolts }

pub spec fn are_rising(pitches: [Int]) -> Bool {
  pitches.size > 0
    and (every pitch in pitches { -max_microvolts <= pitch <= max_microvolts })
    and every j in 0..pitches.size {
      every i in 0..j { pitches[i] < pitches[j] }
    }
}

// The highest voltage that's no nearer to the next note than to this one.
pub spec fn boundary_above(pitches: [Int], note: Int) -> Int {
  require 0 <= note < pitches.size - 1

  (pitches[note] + pitches[note + 1]).floor_div(2)
}

// Says that a sample is no more than the dead band past either of a note's boundaries.
pub spec fn keeps(pitches: [Int], dead_band: Int, note: Int, sample: Int) -> Bool {
  0 <= note < pitches.size
    and (note == 0 or sample > boundary_above(pitches, note - 1) - dead_band)
    and (note == pitches.size - 1 or sample <= boundary_above(pitches, note) + dead_band)
}

pub spec fn is_nearest(pitches: [Int], note: Int, sample: Int) -> Bool {
  keeps(pitches, 0, note, sample)
}

// Says that `note` is what a sample chooses after `previous`.
pub spec fn follows(pitches: [Int], dead_band: Int, previous: Int, sample: Int, note: Int) -> Bool {
  if keeps(pitches, dead_band, previous, sample) {
    note == previous
  } else {
    is_nearest(pitches, note, sample)
  }
}

// Says that a note is the same as the pitch last chosen, which may have been in another tuning.
pub spec fn is_same_note(pitches: [Int], note: Int, chosen: Int?) -> Bool {
  pitch = chosen else return false
  is_nearest(pitches, note, pitch) and (pitches[note] - pitch).abs() <= 2
}

// The whole rule for a sample that has no settling time and no clock. Says that it chooses this
// note after the pitch last chosen, and whether that's a new note.
pub spec fn chooses_at_once(
  pitches: [Int],
  dead_band: Int,
  chosen: Int?,
  sample: Int,
  note: Int,
  trigger: Bool,
) -> Bool {
  if every held in 0..pitches.size { not is_same_note(pitches, held, chosen) } {
    return is_nearest(pitches, note, sample) and trigger
  }

  any held in 0..pitches.size {
    is_same_note(pitches, held, chosen)
      and follows(pitches, dead_band, held, sample, note)
      and trigger == (note != held)
  }
}

// The first and last of the notes that are in the output's range.
pub spec data Playable { lowest: Int, highest: Int }

pub spec fn Playable.has(self, note: Int) -> Bool { @lowest <= note <= @highest }

pub spec fn Playable.are_among(self, pitches: [Int]) -> Bool {
  0 <= @lowest <= @highest < pitches.size
}

// Returns the note that's heard for a chosen one. The steps stop at the ends of the output's range.
pub spec fn heard_note(playable: Playable, chosen: Int, shift: Int) -> Int {
  max(playable.lowest, min(chosen + shift, playable.highest))
}

// Says that a note is the same as the pitch last heard, if only the playable notes are counted.
pub spec fn is_same_heard_note(
  pitches: [Int],
  playable: Playable,
  note: Int,
  heard_before: Int?,
) -> Bool {
  pitch = heard_before else return false
  playable.are_among(pitches)
    and playable.has(note)
    and (note == playable.lowest or pitch > boundary_above(pitches, note - 1))
    and (note == playable.highest or pitch <= boundary_above(pitches, note))
    and (pitches[note] - pitch).abs() <= 2
}

pub proof fn one_note_is_nearest(pitches: [Int], note: Int, sample: Int) {
  require are_rising(pitches), is_nearest(pitches, note, sample)

  claim every other in 0..pitches.size { other == note or not is_nearest(pitches, other, sample) }
}

// No proof cites the last two lemmas. They check the rules themselves.

// The limit of 2 microvolts never joins two notes of one tuning, however close they are.
pub proof fn a_note_is_itself(pitches: [Int], note: Int) {
  require are_rising(pitches), 0 <= note < pitches.size

  claim is_same_note(pitches, note, pitches[note])
  claim every other in 0..pitches.size {
    other == note or not is_same_note(pitches, other, pitches[note])
  }
}

// `chooses_at_once` allows only one note and trigger, so a claim in its terms leaves nothing open.
pub proof fn only_one_choice_is_allowed(
  pitches: [Int],
  dead_band: Int,
  chosen: Int?,
  sample: Int,
  note: Int,
  trigger: Bool,
  other_note: Int,
  other_trigger: Bool,
) {
  require are_rising(pitches), chooses_at_once(pitches, dead_band, chosen, sample, note, trigger)
  require chooses_at_once(pitches, dead_band, chosen, sample, other_note, other_trigger)

  claim note == other_note and trigger == other_trigger
}

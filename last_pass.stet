// The last pass, which only runs if what's heard may differ from what the voltage chose. It moves
// the chosen notes by some steps of the scale, and keeps them in the output's range.

import cpu/simd

import ./calibration { Code }
import ./hold { Outputs }
import ./rows
import ./rules { heard_note, is_same_heard_note }
import ./scale { Note }
import ./tuning { Tuning }

const lanes = rows.half_row

// In steps of the scale.
pub type Shift = Int where -10_000 <= it <= 10_000

// Says that the first `end` of the chosen notes have given way to the heard ones, with their codes,
// and that each but the first triggers if it differs from the one before.
pub spec fn has_heard_notes(
  tuning: Tuning,
  shift: Int,
  chosen: [i32],
  now: Outputs,
  end: Int,
) -> Bool {
  now.have_size(chosen.size) and end <= chosen.size and every k in 0..end {
    index = now.notes[k] - tuning.lowest_note
    index == heard_note(tuning.playable(), chosen[k] - tuning.lowest_note, shift)
      and tuning.codes.get(index) == now.codes[k]
      and (k == 0 or now.triggers[k] == (now.notes[k] != now.notes[k - 1]))
  }
}

// Takes a block's chosen notes, and writes the note, code and trigger that are heard.
// `heard_before` is the pitch before the block, and the result is the one that it ends on.
pub simd fn apply(
  tuning: Tuning,
  shift: Shift,
  heard_before: i32,
  edit notes: [Note],
  edit codes: [Code],
  edit triggers: [Bool],
) -> i32 {
  require notes.size > 0, codes.size == notes.size, triggers.size == notes.size
  proved require every note in notes { 0 <= note - tuning.lowest_note < tuning.pitches.size }

  claim never panics
  claim has_heard_notes(tuning, shift, old notes, Outputs { notes, codes, triggers }, notes.size)
  claim triggers[0] == not is_same_heard_note(
    tuning.pitches,
    tuning.playable(),
    notes[0] - tuning.lowest_note,
    heard_before,
  )
  claim tuning.pitches.get(notes[notes.size - 1] - tuning.lowest_note) == result

  simd.enable_gathers()
  first = heard_index(tuning, shift, notes[0])
  var previous = first, at: Size = 0
  while at + lanes <= notes.size {
    invariant has_heard_notes(tuning, shift, old notes, Outputs { notes, codes, triggers }, at)
    invariant every j in at..notes.size { notes[j] == (old notes)[j] }
    invariant at == 0 or previous == notes[at - 1] - tuning.lowest_note

    previous = apply_to_row(tuning, shift, previous, at, edit notes, edit codes, edit triggers)
    at += lanes
  }

  for k in at..notes.size {
    invariant has_heard_notes(tuning, shift, old notes, Outputs { notes, codes, triggers }, k)
    invariant every j in k..notes.size { notes[j] == (old notes)[j] }
    invariant k == 0 or previous == notes[k - 1] - tuning.lowest_note

    index = heard_index(tuning, shift, notes[k])
    notes[k] = tuning.lowest_note + index
    codes[k] = tuning.codes[index]
    triggers[k] = index != previous
    previous = index
  }

  triggers[0] = not tuning.is_same_heard_note(first, heard_before)
  tuning.pitches[previous]
}

// Takes the index of the note that's heard before a row, and returns that of its last.
inline fn apply_to_row(
  tuning: Tuning,
  shift: Shift,
  before: i32,
  at: Size,
  edit notes: [Note],
  edit codes: [Code],
  edit triggers: [Bool],
) -> i32 {
  require at + lanes <= notes.size, codes.size == notes.size, triggers.size == notes.size
  proved require every k in at..at + lanes {
    0 <= notes[k] - tuning.lowest_note < tuning.pitches.size
  }

  claim never panics
  claim Outputs { notes, codes, triggers }.agree_before(old Outputs { notes, codes, triggers }, at)
  claim every k in at + lanes..notes.size { notes[k] == (old notes)[k] }
  claim result == notes[at + lanes - 1] - tuning.lowest_note
  claim every k in at..at + lanes {
    index = notes[k] - tuning.lowest_note
    index == heard_note(tuning.playable(), (old notes)[k] - tuning.lowest_note, shift)
      and tuning.codes.get(index) == codes[k]
      and triggers[k] == (index != if k == at { before } else { notes[k - 1] - tuning.lowest_note })
  }

  chosen = rows.load<lanes>(notes, at)
  var indexes = [i32(0); lanes], numbers = [i32(0); lanes]
  for k in 0..lanes { indexes[k] = heard_index(tuning, shift, chosen[k]) }
  for k in 0..lanes { numbers[k] = tuning.lowest_note + indexes[k] }
  previous = rows.shift_in(before, indexes)

  rows.store(edit notes, at, numbers)
  rows.store(edit codes, at, rows.gather(tuning.codes, indexes))
  for k in 0..lanes { triggers[at + k] = indexes[k] != previous[k] }
  indexes[lanes - 1]
}

// Returns the index of the note that's heard for a chosen one. Only notes in the output's range can
// be heard, so the steps stop at either end of it.
inline fn heard_index(tuning: Tuning, shift: Shift, chosen: Note) -> i32 {
  proved require 0 <= chosen - tuning.lowest_note < tuning.pitches.size

  claim result == heard_note(tuning.playable(), chosen - tuning.lowest_note, shift)

  index = chosen - tuning.lowest_note
  max(index + min(i32(shift), tuning.highest_playable - index), tuning.lowest_playable)
}

// The last pass, which only runs for a stream that's shifted. It moves the notes that the voltage
// chose by some steps of the scale.

import cpu/simd

import ./calibration { Code }
import ./rows
import ./scale { Note }
import ./tuning { Tuning }

// In steps of the scale.
pub type Shift = Int where -10_000 <= it <= 10_000

// Takes a block's chosen notes, and writes the note, code and trigger that each sample plays.
// `played` is the pitch before the block, and the result is the one that it ends on.
pub simd fn apply(
  tuning: Tuning,
  shift: Shift,
  played: i32,
  edit notes: [Note],
  edit codes: [Code],
  edit triggers: [Bool],
) -> i32 {
  require notes.size > 0, codes.size == notes.size, triggers.size == notes.size
  proved require every note in notes { 0 <= note - tuning.lowest_note < tuning.pitches.size }

  claim never panics

  simd.enable_gathers()
  first = shifted(tuning, shift, notes[0])
  var previous = first, at: Size = 0
  while at + 8 <= notes.size {
    previous = apply_to_row<8>(tuning, shift, previous, at, edit notes, edit codes, edit triggers)
    at += 8
  }

  for k in at..notes.size {
    index = shifted(tuning, shift, notes[k])
    notes[k] = tuning.lowest_note + index
    codes[k] = tuning.codes[index]
    triggers[k] = index != previous
    previous = index
  }

  triggers[0] = not tuning.is_same(first, played)
  tuning.pitches[previous]
}

// Takes the index of the note that's played before a row, and returns that of its last.
inline fn apply_to_row<lanes>(
  tuning: Tuning,
  shift: Shift,
  before: i32,
  at: Size,
  edit notes: [Note],
  edit codes: [Code],
  edit triggers: [Bool],
) -> i32 {
  require at + lanes <= notes.size, codes.size == notes.size, triggers.size == notes.size
  proved require every k in at..at + lanes {
    0 <= notes[k] - tuning.lowest_note < tuning.pitches.size
  }

  chosen = rows.load<lanes>(notes, at)
  var indexes = [i32(0); lanes], numbers = [i32(0); lanes]
  for k in 0..lanes { indexes[k] = shifted(tuning, shift, chosen[k]) }
  for k in 0..lanes { numbers[k] = tuning.lowest_note + indexes[k] }
  previous = rows.shift_in(before, indexes)

  rows.store(edit notes, at, numbers)
  rows.store(edit codes, at, rows.gather(tuning.codes, indexes))
  for k in 0..lanes { triggers[at + k] = indexes[k] != previous[k] }
  indexes[lanes - 1]
}

// Returns the index of the note that plays for a chosen one. Only notes in the output's range may
// play, so the steps stop at either end of it.
inline fn shifted(tuning: Tuning, shift: Shift, chosen: Note) -> i32 {
  proved require 0 <= chosen - tuning.lowest_note < tuning.pitches.size

  claim result == (chosen - tuning.lowest_note + shift).clamp(0, tuning.pitches.size - 1)

  (index, highest) = (chosen - tuning.lowest_note, i32(tuning.pitches.size - 1))
  max(index + min(i32(shift), highest - index), 0)
}

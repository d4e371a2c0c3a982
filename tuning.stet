// A scale as one output plays it: each of its notes that's in range, with the corrected code.

import ./calibration { Calibration, Code }
import ./fold { Fold }
import ./rules { are_playable, is_nearest, is_same_note }
import ./scale { Note, Scale }

// A root, a degree and a period are each rounded, so two keys can put one note this far apart.
const same_note_microvolts = 2

// The lists run from the lowest note up. Inside the package, a note goes by its index in them.
pub type Tuning {
  pub readonly lowest_note: Note,
  pub readonly pitches: List<i32>,
  pub readonly codes: List<Code>,
  internal readonly fold: Fold,
} where 1 <= pitches.size, codes.size == pitches.size
  claim @fold.pitches == @pitches and are_playable(@pitches)
  claim @lowest_note + @pitches.size <= i32.max_value()

pub data NoNoteInRange {}

pub NoNoteInRange is Shown {
  fn text(self) -> Text { "none of the scale's notes is in the output's range" }
}

// This takes time and memory for each note in range, so call it outside the audio callback.
pub fn Tuning.new(scale: Scale, output: Calibration) -> Tuning fails NoNoteInRange {
  claim never panics

  // Each note is the scale's, is in range, and has the calibration's code.
  claim if succeeds {
    every index, pitch in result.pitches {
      pitch == scale.exact_pitch(result.lowest_note + index)
        and output.lowest() <= pitch <= output.highest()
        and output.code(pitch) == result.codes[index]
    }
  }

  // No note that's in range is left out.
  claim every note: Int {
    if output.lowest() <= scale.exact_pitch(note) <= output.highest() {
      succeeds and 0 <= note - result.lowest_note < result.pitches.size
    }
  }

  lowest_note = scale.first_note_from(output.lowest())
  end = scale.first_note_from(output.highest() + 1)
  proof scale.notes_between(lowest_note, end, output.lowest(), output.highest())
  if lowest_note >= end { fail NoNoteInRange {} }

  count = Int(end) - Int(lowest_note)
  pitches = scale.pitches_from(lowest_note, count)
  codes = output.codes(pitches)
  fold = Fold(scale, lowest_note, end - 1)
  Tuning { lowest_note, pitches, codes, fold }
}

// Returns a note's ideal voltage in microvolts, or none if it's outside the output's range.
pub fn Tuning.pitch(self, note: Note) -> i32? { @pitches.get(Int(note) - Int(@lowest_note)) }

// Returns the index of the note that's nearest to a voltage.
internal fn Tuning.nearest(self, microvolts: i32) -> i32 {
  claim never panics
  claim is_nearest(@pitches, result, microvolts)

  @fold.place([microvolts]).nearest()[0]
}

// Returns the index of the note that's the same as the one that another tuning has at this pitch.
internal fn Tuning.find(self, pitch: i32) -> i32? {
  claim never panics
  claim if result is some(found) { is_same_note(@pitches, found, pitch) }
  claim every note in 0..@pitches.size { is_same_note(@pitches, note, pitch) == (result == note) }

  index = @nearest(pitch)
  if (Int(@pitches[index]) - Int(pitch)).abs() <= same_note_microvolts { index } else { none }
}

// Says whether a note is the one that `find` would return, and seldom has to search.
internal inline fn Tuning.is_same(self, index: i32, pitch: i32) -> Bool {
  proved require 0 <= index < @pitches.size

  claim never panics
  claim result == is_same_note(@pitches, index, pitch)

  distance = (Int(@pitches[index]) - Int(pitch)).abs()
  distance == 0 or (distance <= same_note_microvolts and @find(pitch) == index)
}

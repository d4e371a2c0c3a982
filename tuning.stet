// A scale as one output plays it: the notes that a voltage may choose, and their corrected codes.
// Those in the output's range are playable, and without an input's span there are no others.

import ./calibration { Calibration, Code }
import ./fold { Fold }
import ./rules { Playable, are_rising, is_nearest, is_same_heard_note, is_same_note }
import ./scale { Note, Scale }
import ./voltage { InputSpan, Microvolts }

// A root, a degree and a period are each rounded, so two keys can put one note this far apart.
const same_note_microvolts = 2

// The lists run from the lowest note up. Inside the package, a note goes by its index in them.
pub type Tuning {
  pub readonly lowest_note: Note,
  pub readonly pitches: List<i32>,
  // A note that isn't playable has the code of the nearest that is.
  pub readonly codes: List<Code>,
  // The indexes of the first and last playable notes.
  pub readonly lowest_playable: i32,
  pub readonly highest_playable: i32,
  internal readonly fold: Fold,
} where 0 <= lowest_playable <= highest_playable < pitches.size, codes.size == pitches.size
  claim @fold.pitches == @pitches and are_rising(@pitches)
  claim @lowest_note + @pitches.size <= i32.max_value()

pub data NoNoteInRange {}

pub NoNoteInRange is Shown {
  fn text(self) -> Text { "none of the scale's notes is in the output's range" }
}

// Give the input's span to let the voltage choose notes beyond the output's range, so that a shift
// counts its steps from the right one.
//
// This takes time and memory for each note, so call it outside the audio callback.
pub fn Tuning.new(scale: Scale, output: Calibration, input_span: InputSpan? = none) -> Tuning
    fails NoNoteInRange {
  claim never panics

  // Each note is the scale's, and may be chosen. It's playable just if it's in the output's range,
  // and then it has the calibration's code.
  claim if succeeds {
    every index, pitch in result.pitches {
      is_playable = result.lowest_playable <= index <= result.highest_playable
      pitch == scale.exact_pitch(result.lowest_note + index)
        and is_within_reach(output, input_span, pitch)
        and is_playable == (output.lowest() <= pitch <= output.highest())
        and if is_playable { output.code(pitch) == result.codes[index] }
    }
  }

  claim if succeeds and input_span is none { result.is_all_playable() }

  // It's only refused if no note is in range, and none that may be chosen is left out.
  claim every note: Int {
    if output.lowest() <= scale.exact_pitch(note) <= output.highest() { succeeds }
  }

  claim every note: Int {
    if succeeds and is_within_reach(output, input_span, scale.exact_pitch(note)) {
      0 <= note - result.lowest_note < result.pitches.size
    }
  }

  (first, end) = notes_between(scale, output.lowest(), output.highest())
  if first >= end { fail NoNoteInRange {} }

  (lowest_note, last_end) = match input_span {
    some((a, b)) => {
      notes_between(scale, min(min(a, b), output.lowest()), max(max(a, b), output.highest()))
    }
    none => (first, end)
  }

  proof scale.notes_rise(lowest_note, last_end - 1)
  (lowest_playable, highest_playable) = (first - lowest_note, end - 1 - lowest_note)
  pitches = scale.pitches_from(lowest_note, Int(last_end) - Int(lowest_note))
  var codes = output.codes(pitches[lowest_playable..highest_playable + 1])
  if codes.size < pitches.size {
    below = List.filled(lowest_playable, codes[0])
    above = List.filled(last_end - end, codes[codes.size - 1])
    codes = below + codes + above
  }

  fold = Fold(scale, lowest_note, last_end - 1)
  Tuning { lowest_note, pitches, codes, lowest_playable, highest_playable, fold }
}

// Says that a pitch is from the lowest to the highest of the readings and the span's two ends.
pub spec fn is_within_reach(output: Calibration, input_span: InputSpan?, pitch: Int) -> Bool {
  (a, b) = input_span else (output.lowest(), output.highest())
  (output.lowest() <= pitch or a <= pitch or b <= pitch)
    and (pitch <= output.highest() or pitch <= a or pitch <= b)
}

// Returns the first note from one voltage to another, and the one after the last.
fn notes_between(scale: Scale, lowest: Microvolts, highest: Microvolts) -> (Note, Note) {
  claim never panics
  claim every note: Int {
    (result.0 <= note < result.1) == (lowest <= scale.exact_pitch(note) <= highest)
  }

  (first, end) = (scale.first_note_from(lowest), scale.first_note_from(highest + 1))
  proof scale.notes_between(first, end, lowest, highest)
  (first, end)
}

// Returns a note's ideal voltage in microvolts, or none if it's outside the output's range.
pub fn Tuning.pitch(self, note: Note) -> i32? {
  index = Int(note) - Int(@lowest_note)
  if @lowest_playable <= index <= @highest_playable { @pitches[index] } else { none }
}

internal spec fn Tuning.playable(self) -> Playable {
  Playable { lowest: @lowest_playable, highest: @highest_playable }
}

// Says that the voltage can't choose a note outside the output's range.
pub inline fn Tuning.is_all_playable(self) -> Bool {
  @lowest_playable == 0 and @highest_playable == @pitches.size - 1
}

// Returns the index of the note that's nearest to a voltage.
internal fn Tuning.nearest(self, microvolts: i32) -> i32 {
  claim never panics
  claim is_nearest(@pitches, result, microvolts)

  @fold.place([microvolts]).nearest()[0]
}

// Returns the index of the note that's the same as the one that another tuning has at this pitch.
internal fn Tuning.find(self, pitch: i32) -> i32? {
  claim never panics
  claim if result is some(found) { is_same_note(@pitches, found, pitch) }
  claim every note in 0..@pitches.size { is_same_note(@pitches, note, pitch) == (result == note) }

  index = @nearest(pitch)
  if (Int(@pitches[index]) - Int(pitch)).abs() <= same_note_microvolts { index } else { none }
}

// Says whether a playable note is the same as one that was heard at this pitch, and seldom has to
// search. Unlike `find`, it passes over a nearer note that can't be heard.
internal inline fn Tuning.is_same_heard_note(self, index: i32, pitch: i32) -> Bool {
  proved require @lowest_playable <= index <= @highest_playable

  claim never panics
  claim result == is_same_heard_note(@pitches, @playable(), index, pitch)

  distance = (Int(@pitches[index]) - Int(pitch)).abs()
  if distance == 0 { return true }
  distance <= same_note_microvolts
    and @nearest(pitch).clamp(@lowest_playable, @highest_playable) == index
}

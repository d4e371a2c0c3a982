// How a scale's pitches rise and repeat.

part of scale

pub proof fn Scale.pitch_in_repeat(self, repeat: Int, degree: Int) {
  require 0 <= degree < @degrees.size

  claim @exact_pitch(repeat * @degrees.size + degree) == @root + repeat * @period + @degrees[degree]
}

pub proof fn Scale.pitches_repeat(self, note: Int, repeats: Int) {
  claim @exact_pitch(note + repeats * @degrees.size) == @exact_pitch(note) + repeats * @period
}

// Each note is at least a microvolt above the one before.
pub proof fn Scale.notes_rise(self, low: Int, high: Int) {
  require low <= high
  decreases high - low

  claim @exact_pitch(high) - @exact_pitch(low) >= high - low

  if low < high { @notes_rise(low, high - 1) }
}

pub proof fn Scale.degrees_fit_in_period(self) {
  claim @degrees.size <= @period

  @notes_rise(0, @degrees.size)
}

// Takes a voltage as a repeat and a phase, and the number of degrees that are below that phase.
proof fn Scale.first_in_repeat(self, repeat: Int, phase: Int, passed: Int) {
  require 0 <= phase < @period, 0 <= passed <= @degrees.size
  require passed == 0 or @degrees[passed - 1] < phase
  require passed == @degrees.size or phase <= @degrees[passed]

  spec note = repeat * @degrees.size + passed
  spec distance = repeat * @period + phase

  claim @exact_pitch(note - 1) < @root + distance <= @exact_pitch(note)
  claim note.abs() <= distance.abs()

  if note > 0 { @notes_rise(0, note - 1) }
  if note < 0 { @notes_rise(note, -1) }
}

// The notes in a range of voltages run from the first that's in it to the first that's above it.
pub proof fn Scale.notes_between(self, first: Int, end: Int, lowest: Int, highest: Int) {
  require @exact_pitch(first - 1) < lowest <= @exact_pitch(first)
  require @exact_pitch(end - 1) <= highest < @exact_pitch(end)

  claim every note: Int {
    (first <= note < end) == (lowest <= @exact_pitch(note) <= highest)
  } by {
    if note < end { @notes_rise(note, end - 1) } else { @notes_rise(end, note) }
  }
}

// A range's notes are all in the repeats from the one with its lowest voltage to the one with its
// highest. `first` is the first of those notes.
pub proof fn Scale.repeats_cover(
  self,
  first_repeat: Int,
  last_repeat: Int,
  first: Int,
  lowest: Int,
  highest: Int,
) {
  require @root + first_repeat * @period <= lowest <= @exact_pitch(first)
  require highest < @root + (last_repeat + 1) * @period

  spec end = (last_repeat + 1) * @degrees.size

  claim first_repeat * @degrees.size <= first
  claim highest < @exact_pitch(max(end, first))
}

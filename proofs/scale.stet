// How a scale's pitches rise and repeat.

part of scale

pub proof fn Scale.pitch_in_repeat(self, repeat: Int, degree: Int) {
  require 0 <= degree < @degrees.size

  claim @exact_pitch(repeat * @degrees.size + degree) == @root + repeat * @period + @degrees[degree]
}

pub proof fn Scale.pitches_repeat(self, note: Int, repeats: Int) {
  claim @exact_pitch(note + repeats * @degrees.size) == @exact_pitch(note) + repeats * @period

  @pitch_in_repeat(note.floor_div(@degrees.size), note.floor_mod(@degrees.size))
  @pitch_in_repeat(note.floor_div(@degrees.size) + repeats, note.floor_mod(@degrees.size))
}

proof fn Scale.next_note_is_higher(self, note: Int) {
  claim @exact_pitch(note) < @exact_pitch(note + 1)

  (repeat, degree) = (note.floor_div(@degrees.size), note.floor_mod(@degrees.size))
  @pitch_in_repeat(repeat, degree)
  if degree + 1 < @degrees.size {
    @pitch_in_repeat(repeat, degree + 1)
  } else {
    @pitch_in_repeat(repeat + 1, 0)
  }
}

// Each note is at least a microvolt above the one before.
pub proof fn Scale.notes_rise(self, low: Int, high: Int) {
  require low <= high
  decreases high - low

  claim @exact_pitch(high) - @exact_pitch(low) >= high - low

  if low < high {
    @notes_rise(low, high - 1)
    @next_note_is_higher(high - 1)
  }
}

pub proof fn Scale.degrees_fit_in_period(self) {
  claim @degrees.size <= @period

  @notes_rise(0, @degrees.size)
  @pitches_repeat(0, 1)
}

// Takes a voltage as a repeat and a phase, and the number of degrees that are below that phase.
proof fn Scale.first_in_repeat(self, repeat: Int, phase: Int, passed: Int) {
  require 0 <= phase < @period, 0 <= passed <= @degrees.size
  require passed == 0 or @degrees[passed - 1] < phase
  require passed == @degrees.size or phase <= @degrees[passed]

  spec note = repeat * @degrees.size + passed
  spec distance = repeat * @period + phase

  claim @exact_pitch(note - 1) < @root + distance <= @exact_pitch(note)
  claim note.abs() <= distance.abs()

  if passed > 0 {
    @pitch_in_repeat(repeat, passed - 1)
  } else {
    @pitch_in_repeat(repeat - 1, @degrees.size - 1)
  }

  if passed < @degrees.size {
    @pitch_in_repeat(repeat, passed)
  } else {
    @pitch_in_repeat(repeat + 1, 0)
  }

  @pitch_in_repeat(0, 0)
  @pitch_in_repeat(-1, @degrees.size - 1)
  if note > 0 { @notes_rise(0, note - 1) }
  if note < 0 { @notes_rise(note, -1) }
}

// The notes in a range of voltages run from the first that's in it to the first that's above it.
pub proof fn Scale.notes_between(self, first: Int, end: Int, lowest: Int, highest: Int) {
  require @exact_pitch(first - 1) < lowest <= @exact_pitch(first)
  require @exact_pitch(end - 1) <= highest < @exact_pitch(end)

  claim every note: Int {
    (first <= note < end) == (lowest <= @exact_pitch(note) <= highest)
  } by {
    if note < first { @notes_rise(note, first - 1) } else { @notes_rise(first, note) }
    if note < end { @notes_rise(note, end - 1) } else { @notes_rise(end, note) }
  }
}

// A range's notes are all in the repeats from the one with its lowest voltage to the one with its
// highest. `first` is the first of those notes.
pub proof fn Scale.repeats_cover(
  self,
  first_repeat: Int,
  last_repeat: Int,
  first: Int,
  lowest: Int,
  highest: Int,
) {
  require @root + first_repeat * @period <= lowest <= @exact_pitch(first)
  require highest < @root + (last_repeat + 1) * @period

  spec end = (last_repeat + 1) * @degrees.size

  claim first_repeat * @degrees.size <= first
  claim highest < @exact_pitch(max(end, first))

  @pitch_in_repeat(first_repeat - 1, @degrees.size - 1)
  if first < first_repeat * @degrees.size { @notes_rise(first, first_repeat * @degrees.size - 1) }
  @pitch_in_repeat(last_repeat + 1, 0)
  @notes_rise(end, max(end, first))
}

// Laws of the plain version. They're in terms of distances, and use nothing from rules.stet. The
// plain version is proved to follow those rules too, so a mistake in them would break a law here,
// even if the package and proved.stet shared it.

part of plain

// Says that a voltage is on `pitch`'s side of the point that's halfway to `other`.
spec fn is_on_its_side(voltage: Int, pitch: Int, other: Int) -> Bool {
  (other <= pitch or 2 * voltage <= pitch + other)
    and (other >= pitch or 2 * voltage > pitch + other)
}

// Whatever was held before, even a pitch from another scale, the next pitch is an allowed one.
pub proof fn only_allowed_pitches_are_chosen(
  pitches: [Microvolts],
  dead_band: u32,
  held: Microvolts?,
  sample: i32,
) {
  require pitches.size > 0

  claim pitches.has(next_pitch(pitches, dead_band, held, sample))
}

// When the pitch changes, no allowed pitch is closer to the sample than the new one.
pub proof fn a_new_pitch_is_the_closest(
  pitches: [Microvolts],
  dead_band: u32,
  held: Microvolts?,
  sample: i32,
) {
  require pitches.size > 0

  spec chosen = next_pitch(pitches, dead_band, held, sample)

  claim held == chosen
    or every other in pitches { (chosen - sample).abs() <= (other - sample).abs() }
}

// A note never sticks: it's given up once the sample is more than the dead band past the point
// that's halfway to another note.
pub proof fn no_note_sticks(pitches: [Microvolts], dead_band: u32, held: Microvolts?, sample: i32) {
  require pitches.size > 0

  spec chosen = next_pitch(pitches, dead_band, held, sample)

  claim every other in pitches {
    (other <= chosen or 2 * (sample - dead_band) <= chosen + other)
      and (other >= chosen or 2 * (sample + dead_band) > chosen + other)
  }
}

// Says that `pitch` is the same note as the one that was last chosen, and that no sample is more
// than the dead band past its boundaries.
spec fn stays_on(
  pitch: Int,
  pitches: [Microvolts],
  dead_band: Int,
  chosen: Microvolts?,
  samples: [i32],
) -> Bool {
  last = chosen else return false
  is_same_note = (pitch - last).abs() <= 2
    and every other in pitches { is_on_its_side(last, pitch, other) }

  is_same_note and every sample in samples {
    every other in pitches {
      is_on_its_side(sample - dead_band, pitch, other)
        or is_on_its_side(sample + dead_band, pitch, other)
    }
  }
}

// Says that each frame has the note and code for `pitch`, and no trigger.
spec fn sustains(frames: [Frame], notes: [PlainNote], pitch: Microvolts) -> Bool {
  every frame in frames {
    not frame.trigger and notes.has(PlainNote { number: frame.note, pitch, code: frame.code })
  }
}

spec fn starts_with_trigger(frames: [Frame]) -> Bool { frames.size > 0 and frames[0].trigger }

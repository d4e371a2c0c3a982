// Laws of the plain version, which the tests hold the package to. Users can't import this file.

import ./checks/plain
import ./voltage { Microvolts }

// Whatever was held before, even a pitch from another scale, the next pitch is an allowed one.
pub proof fn only_allowed_pitches_are_chosen(
  pitches: [Microvolts],
  dead_band: u32,
  held: Microvolts?,
  sample: i32,
) {
  require pitches.size > 0

  claim pitches.has(plain.next_pitch(pitches, dead_band, held, sample))
}

// When the pitch changes, no allowed pitch is closer to the sample than the new one.
pub proof fn a_new_pitch_is_the_closest(
  pitches: [Microvolts],
  dead_band: u32,
  held: Microvolts?,
  sample: i32,
) {
  require pitches.size > 0

  spec chosen = plain.next_pitch(pitches, dead_band, held, sample)

  claim held == chosen
    or every other in pitches { (chosen - sample).abs() <= (other - sample).abs() }
}

// A note never sticks: it's given up once the sample is more than the dead band past the point
// that's halfway to another note.
pub proof fn no_note_sticks(pitches: [Microvolts], dead_band: u32, held: Microvolts?, sample: i32) {
  require pitches.size > 0

  spec chosen = plain.next_pitch(pitches, dead_band, held, sample)

  claim every other in pitches {
    (other <= chosen or 2 * (sample - dead_band) <= chosen + other)
      and (other >= chosen or 2 * (sample + dead_band) > chosen + other)
  }
}

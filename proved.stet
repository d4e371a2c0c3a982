// Laws of the package's calls, and of the plain version. Users can't import this file.

part proofs/proved

import ./checks/plain { Frame, PlainNote }
import ./quantizer { Code, Note, Quantizer, Tuning }
import ./rules { one_outcome_plays }
import ./voltage { Microvolts }

// Says that the plain version's list has just a tuning's notes.
spec fn lists_notes_of(listed: [PlainNote], tuning: Tuning) -> Bool {
  listed.size == tuning.pitches.size and every i, note in listed {
    note.number == tuning.lowest_note + i
      and note.pitch == tuning.pitches[i]
      and note.code == tuning.codes[i]
  }
}

// If the package and the plain version last played the same pitch, they give the same notes, codes
// and triggers for any block, and end on the same pitch. Neither starts with one, and `retune`
// leaves it alone, so they agree on a whole stream.
pub fn process_matches_the_plain_version(
  edit voice: Quantizer,
  listed: [PlainNote],
  edit held: Microvolts?,
  samples: [i32],
  edit notes: [Note],
  edit codes: [Code],
  edit triggers: [Bool],
) -> List<Frame> {
  require notes.size == samples.size, codes.size == samples.size, triggers.size == samples.size
  proved require lists_notes_of(listed, voice.tuning), held == voice.last_pitch()

  claim result.size == samples.size and held == voice.last_pitch()
  claim every k, frame in result {
    frame.note == notes[k] and frame.code == codes[k] and frame.trigger == triggers[k]
  }

  voice.process(samples, edit notes, edit codes, edit triggers)
  frames = plain.quantize(listed, u32(voice.dead_band), edit held, samples)
  prove listed.map(note => note.pitch) == voice.tuning.pitches
  prove plain.are_in_order(listed)
  proof frames_agree(voice, listed, old held, samples, notes, codes, triggers, frames, samples.size)
  frames
}

// Whatever was held before, even a pitch from another scale, the next pitch is an allowed one.
pub proof fn only_allowed_pitches_are_chosen(
  pitches: [Microvolts],
  dead_band: u32,
  held: Microvolts?,
  sample: i32,
) {
  require pitches.size > 0

  claim pitches.has(plain.next_pitch(pitches, dead_band, held, sample))
}

// When the pitch changes, no allowed pitch is closer to the sample than the new one.
pub proof fn a_new_pitch_is_the_closest(
  pitches: [Microvolts],
  dead_band: u32,
  held: Microvolts?,
  sample: i32,
) {
  require pitches.size > 0

  spec chosen = plain.next_pitch(pitches, dead_band, held, sample)

  claim held == chosen
    or every other in pitches { (chosen - sample).abs() <= (other - sample).abs() }
}

// A note never sticks: it's given up once the sample is more than the dead band past the point
// that's halfway to another note.
pub proof fn no_note_sticks(pitches: [Microvolts], dead_band: u32, held: Microvolts?, sample: i32) {
  require pitches.size > 0

  spec chosen = plain.next_pitch(pitches, dead_band, held, sample)

  claim every other in pitches {
    (other <= chosen or 2 * (sample - dead_band) <= chosen + other)
      and (other >= chosen or 2 * (sample + dead_band) > chosen + other)
  }
}

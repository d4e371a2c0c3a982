// Laws of the package's calls, and of the plain version. Users can't import this file.

part proofs/proved

import ./calibration { spans }
import ./checks/plain { Frame, PlainNote }
import ./quantizer { Calibration, Code, Note, Quantizer, Reading, Scale, Tuning }
import ./rules { are_playable, is_nearest, is_same_note, keeps, one_outcome_plays, plays }
import ./voltage { Microvolts }

// What came out for some samples.
pub data Played { notes: List<Note>, codes: List<Code>, triggers: List<Bool> }

spec fn Played.has_size(self, size: Int) -> Bool {
  @notes.size == size and @codes.size == size and @triggers.size == size
}

spec fn Played.is_right(self, voice: Quantizer, before: Int?, samples: [i32]) -> Bool {
  @has_size(samples.size) and voice.has_played(before, samples, @notes, @codes, @triggers)
}

// Gives the samples to `process` in blocks of these sizes, and then in one more for any that are
// left. The laws go through this, so they hold however the stream is split.
fn play(edit voice: Quantizer, samples: [i32], sizes: [Size]) -> Played {
  claim result.is_right(voice, (old voice).last_pitch(), samples)
  claim identical(voice.tuning, old voice.tuning) and voice.dead_band == old voice.dead_band

  var played = Played { notes: [], codes: [], triggers: [] }, at: Size = 0
  for block in 0..sizes.size + 1 {
    invariant at <= samples.size and (block <= sizes.size or at == samples.size)

    size = min(sizes.get(block) else samples.size, samples.size - at)
    var notes = List.filled(size, i32(0)), codes = List.filled(size, i32(0))
    var triggers = List.filled(size, false)
    spec paused = voice
    voice.process(samples[at..at + size], edit notes, edit codes, edit triggers)
    proof blocks_join(
      paused,
      voice,
      (old voice).last_pitch(),
      samples[..at],
      samples[at..at + size],
      played,
      Played { notes, codes, triggers },
    )
    played = Played {
      notes: played.notes + notes,
      codes: played.codes + codes,
      triggers: played.triggers + triggers,
    }

    at += size
  }

  played
}

// Says that the plain version's list has just a tuning's notes.
spec fn lists_notes_of(listed: [PlainNote], tuning: Tuning) -> Bool {
  listed.size == tuning.pitches.size and every i, note in listed {
    note.number == tuning.lowest_note + i
      and note.pitch == tuning.pitches[i]
      and note.code == tuning.codes[i]
  }
}

// From the same scale and readings, the package and the plain version get the same notes and codes.
pub fn a_tuning_matches_the_plain_version(
  scale: Scale,
  readings: [Reading],
) -> (Tuning, List<PlainNote>) {
  claim if succeeds { lists_notes_of(result.1, result.0) }

  output = Calibration(readings)
  tuning = Tuning(scale, output)
  listed = plain.notes_in_range(scale, readings)
  proof output.has_their_span(readings)
  prove spans(readings, scale.exact_pitch(tuning.lowest_note))
  prove listed.size > 0 and spans(readings, scale.exact_pitch(listed[0].number))
  prove spans(readings, scale.exact_pitch(listed[0].number + listed.size - 1))
  prove every i, note in listed { note.code == tuning.codes[i] } by {
    output.gives_corrected_code(readings, note.pitch, note.code)
  }

  (tuning, listed)
}

// If the package and the plain version last played the same pitch, they give the same notes, codes
// and triggers for any block, and end on the same pitch. Neither starts with one, and `retune`
// leaves it alone, so they agree on a whole stream.
pub fn process_matches_the_plain_version(
  edit voice: Quantizer,
  listed: [PlainNote],
  edit stream: plain.Stream,
  samples: [i32],
  sizes: [Size],
) -> (Played, List<Frame>) {
  proved require lists_notes_of(listed, voice.tuning), stream.held == voice.last_pitch()

  spec played = result.0
  spec frames = result.1

  claim played.has_size(samples.size)
    and frames.size == samples.size
    and stream.held == voice.last_pitch()
  claim every k, frame in frames {
    frame.note == played.notes[k]
      and frame.code == played.codes[k]
      and frame.trigger == played.triggers[k]
  }

  actual = play(edit voice, samples, sizes)
  expected = plain.quantize(listed, u32(voice.dead_band), edit stream, samples)
  proof frames_agree(
    voice,
    listed,
    old stream.held,
    samples,
    actual.notes,
    actual.codes,
    actual.triggers,
    expected,
    samples.size,
  )
  (actual, expected)
}

// From the first sample after a change, each note is in the new scale and the new output's range,
// and has the new calibration's code.
pub fn only_playable_notes_are_heard(
  edit voice: Quantizer,
  scale: Scale,
  output: Calibration,
  samples: [i32],
  sizes: [Size],
) -> Played? {
  claim if result is some(played) {
    played.has_size(samples.size) and every k, note in played.notes {
      output.lowest() <= scale.pitch(note) <= output.highest()
        and output.code(scale.pitch(note)) == played.codes[k]
    }
  }

  tuning = Tuning(scale, output) catch _ { return none }
  _ = voice.retune(tuning)
  play(edit voice, samples, sizes)
}

// A trigger fires when the note changes, and at no other time. The first sample's fires unless its
// note is the same as the one last played, which may have been in another tuning.
pub fn triggers_mark_changes(edit voice: Quantizer, samples: [i32], sizes: [Size]) -> Played {
  spec pitches = old voice.tuning.pitches

  claim result.has_size(samples.size)
  claim every k in 1..samples.size {
    result.triggers[k] == (result.notes[k] != result.notes[k - 1])
  }

  claim samples.is_empty()
    or result.triggers[0]
      != is_same_note(pitches, result.notes[0] - voice.tuning.lowest_note, (old voice).last_pitch())

  played = play(edit voice, samples, sizes)
  prove every k in 0..samples.size {
    played.triggers[k] != is_same_note(
      pitches,
      played.notes[k] - voice.tuning.lowest_note,
      voice.pitch_before((old voice).last_pitch(), played.notes, k),
    )
  } by {
    trigger_means_new(
      pitches,
      voice.dead_band,
      voice.pitch_before((old voice).last_pitch(), played.notes, k),
      samples[k],
      played.notes[k] - voice.tuning.lowest_note,
      played.triggers[k],
    )
  }

  prove every k in 1..samples.size {
    played.triggers[k] == (played.notes[k] != played.notes[k - 1])
  }

  played
}

// After a trigger, there isn't another while the voltage stays within the dead band of the sample
// that fired it.
pub fn a_wobble_triggers_once(edit voice: Quantizer, samples: [i32], sizes: [Size]) -> Played {
  claim result.has_size(samples.size)
  claim every later in 0..samples.size {
    every first in 0..later {
      if result.triggers[first] and stays_near(samples, first, later, voice.dead_band) {
        not result.triggers[later]
      }
    }
  }

  played = play(edit voice, samples, sizes)
  prove every later in 0..samples.size {
    every first in 0..later {
      if played.triggers[first] and stays_near(samples, first, later, voice.dead_band) {
        not played.triggers[later]
      }
    }
  } by {
    wobble_is_held(voice, (old voice).last_pitch(), samples, played, first, later)
  }

  played
}

spec fn stays_near(samples: [i32], first: Int, last: Int, dead_band: Int) -> Bool {
  require 0 <= first <= last < samples.size

  every k in first..=last { -dead_band <= samples[k] - samples[first] <= dead_band }
}

// Changing key neither retriggers nor drops a note that both keys have, for as long as the voltage
// stays within that note's boundaries and dead band in the new key.
pub fn a_shared_note_is_held(
  edit voice: Quantizer,
  key: Tuning,
  index: Size,
  samples: [i32],
  sizes: [Size],
) -> Played {
  proved require is_same_note(key.pitches, index, voice.last_pitch())

  claim result.has_size(samples.size)
  claim every last in 0..samples.size {
    if every sample in samples[..last + 1] { keeps(key.pitches, voice.dead_band, index, sample) } {
      result.notes[last] == key.lowest_note + index
        and result.codes[last] == key.codes[index]
        and not result.triggers[last]
    }
  }

  _ = voice.retune(key)
  played = play(edit voice, samples, sizes)
  prove every last in 0..samples.size {
    if every sample in samples[..last + 1] { keeps(key.pitches, voice.dead_band, index, sample) } {
      played.notes[last] == key.lowest_note + index and not played.triggers[last]
    }
  } by {
    note_is_held(voice, (old voice).last_pitch(), samples, played, index, 0, last)
  }

  played
}

// README.md's way to change to a stored tuning doesn't copy it, as passing it to `retune` would.
pub fn a_spare_tuning_is_not_copied(edit voice: Quantizer, edit spare: Tuning?) {
  claim never allocates

  if spare.take() is some(next) { spare = voice.retune(next) }
}

// The rest are laws of the plain version. They're in terms of distances, and not of rules.stet.

// Whatever was held before, even a pitch from another scale, the next pitch is an allowed one.
pub proof fn only_allowed_pitches_are_chosen(
  pitches: [Microvolts],
  dead_band: u32,
  held: Microvolts?,
  sample: i32,
) {
  require pitches.size > 0

  claim pitches.has(plain.next_pitch(pitches, dead_band, held, sample))
}

// When the pitch changes, no allowed pitch is closer to the sample than the new one.
pub proof fn a_new_pitch_is_the_closest(
  pitches: [Microvolts],
  dead_band: u32,
  held: Microvolts?,
  sample: i32,
) {
  require pitches.size > 0

  spec chosen = plain.next_pitch(pitches, dead_band, held, sample)

  claim held == chosen
    or every other in pitches { (chosen - sample).abs() <= (other - sample).abs() }
}

// A note never sticks: it's given up once the sample is more than the dead band past the point
// that's halfway to another note.
pub proof fn no_note_sticks(pitches: [Microvolts], dead_band: u32, held: Microvolts?, sample: i32) {
  require pitches.size > 0

  spec chosen = plain.next_pitch(pitches, dead_band, held, sample)

  claim every other in pitches {
    (other <= chosen or 2 * (sample - dead_band) <= chosen + other)
      and (other >= chosen or 2 * (sample + dead_band) > chosen + other)
  }
}

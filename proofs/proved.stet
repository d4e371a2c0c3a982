// The inductions behind the laws.

part of proved

proof fn frames_agree(
  voice: Quantizer,
  listed: [PlainNote],
  played: Int?,
  samples: [i32],
  notes: [Note],
  codes: [Code],
  triggers: [Bool],
  frames: [Frame],
  end: Int,
) {
  require notes.size == samples.size, codes.size == samples.size, triggers.size == samples.size
  require frames.size == samples.size, 0 <= end <= samples.size
  require lists_notes_of(listed, voice.tuning),
    listed.map(note => note.pitch) == voice.tuning.pitches
  require voice.has_played(played, samples, notes, codes, triggers)
  require every k, frame in frames {
    plain.is_right(
      frame,
      listed,
      voice.dead_band,
      plain.pitch_before(listed, played, frames, k),
      samples[k],
    )
  }

  decreases end

  claim every k in 0..end {
    frames[k].note == notes[k] and frames[k].code == codes[k] and frames[k].trigger == triggers[k]
  }

  if end > 0 {
    (k, lowest) = (end - 1, voice.tuning.lowest_note)
    frames_agree(voice, listed, played, samples, notes, codes, triggers, frames, k)
    before = voice.pitch_before(played, notes, k)
    one_outcome_plays(
      voice.tuning.pitches,
      voice.dead_band,
      before,
      samples[k],
      notes[k] - lowest,
      triggers[k],
      frames[k].note - lowest,
      frames[k].trigger,
    )
  }
}

proof fn blocks_join(
  paused: Quantizer,
  voice: Quantizer,
  before: Int?,
  first: [i32],
  second: [i32],
  a: Played,
  b: Played,
) {
  require identical(voice.tuning, paused.tuning), voice.dead_band == paused.dead_band
  require a.is_right(paused, before, first), b.is_right(voice, paused.last_pitch(), second)

  spec notes = a.notes + b.notes

  claim voice.has_played(before, first + second, notes, a.codes + b.codes, a.triggers + b.triggers)

  prove every k in 0..=first.size {
    voice.pitch_before(before, notes, k) == paused.pitch_before(before, a.notes, k)
  }
}

proof fn trigger_means_new(
  pitches: [Int],
  dead_band: Int,
  played: Int?,
  sample: Int,
  note: Int,
  trigger: Bool,
) {
  require are_playable(pitches), plays(pitches, dead_band, played, sample, note, trigger)

  claim trigger != is_same_note(pitches, note, played)
  claim not trigger or is_nearest(pitches, note, sample)
}

// A note goes on for as long as each sample keeps it.
proof fn note_is_held(
  voice: Quantizer,
  before: Int?,
  samples: [i32],
  played: Played,
  index: Int,
  first: Int,
  last: Int,
) {
  require played.is_right(voice, before, samples), 0 <= first <= last < samples.size
  require is_same_note(voice.tuning.pitches, index, voice.pitch_before(before, played.notes, first))
  require every k in first..=last {
    keeps(voice.tuning.pitches, voice.dead_band, index, samples[k])
  }

  decreases last - first

  claim played.notes[last] == voice.tuning.lowest_note + index and not played.triggers[last]

  (pitches, previous) = (voice.tuning.pitches, voice.pitch_before(before, played.notes, last))
  if first < last {
    note_is_held(voice, before, samples, played, index, first, last - 1)
  }

  one_outcome_plays(
    pitches,
    voice.dead_band,
    previous,
    samples[last],
    index,
    false,
    played.notes[last] - voice.tuning.lowest_note,
    played.triggers[last],
  )
}

proof fn wobble_is_held(
  voice: Quantizer,
  before: Int?,
  samples: [i32],
  played: Played,
  first: Int,
  later: Int,
) {
  require played.is_right(voice, before, samples), 0 <= first < later < samples.size
  require played.triggers[first], stays_near(samples, first, later, voice.dead_band)

  claim not played.triggers[later]

  (pitches, index) = (voice.tuning.pitches, played.notes[first] - voice.tuning.lowest_note)
  note_is_held(voice, before, samples, played, index, first + 1, later)
}

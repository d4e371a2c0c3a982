// The inductions behind the laws.

part of proved

proof fn frames_agree(
  voice: Quantizer,
  listed: [PlainNote],
  played: Int?,
  samples: [i32],
  notes: [Note],
  codes: [Code],
  triggers: [Bool],
  frames: [Frame],
  end: Int,
) {
  require notes.size == samples.size, codes.size == samples.size, triggers.size == samples.size
  require frames.size == samples.size, 0 <= end <= samples.size
  require lists_notes_of(listed, voice.tuning),
    listed.map(note => note.pitch) == voice.tuning.pitches
  require voice.has_played(played, samples, notes, codes, triggers)
  require every k, frame in frames {
    plain.is_right(
      frame,
      listed,
      voice.dead_band,
      plain.pitch_before(listed, played, frames, k),
      samples[k],
    )
  }

  decreases end

  claim every k in 0..end {
    frames[k].note == notes[k] and frames[k].code == codes[k] and frames[k].trigger == triggers[k]
  }

  if end > 0 {
    (k, lowest) = (end - 1, voice.tuning.lowest_note)
    frames_agree(voice, listed, played, samples, notes, codes, triggers, frames, k)
    before = voice.pitch_before(played, notes, k)
    prove before == plain.pitch_before(listed, played, frames, k)
    one_outcome_plays(
      voice.tuning.pitches,
      voice.dead_band,
      before,
      samples[k],
      notes[k] - lowest,
      triggers[k],
      frames[k].note - lowest,
      frames[k].trigger,
    )
  }
}

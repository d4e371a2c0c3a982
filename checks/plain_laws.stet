// Laws of the plain version. They're stated in terms of distances, and not of rules.stet. The
// plain version is proved to follow those rules too, so a mistake in them would break a law here,
// even if the package and proved.stet shared it.

part of plain

// Whatever was held before, even a pitch from another scale, the next pitch is an allowed one.
pub proof fn only_allowed_pitches_are_chosen(
  pitches: [Microvolts],
  dead_band: u32,
  held: Microvolts?,
  sample: i32,
) {
  require pitches.size > 0

  claim pitches.has(next_pitch(pitches, dead_band, held, sample))
}

// When the pitch changes, no allowed pitch is closer to the sample than the new one.
pub proof fn a_new_pitch_is_the_closest(
  pitches: [Microvolts],
  dead_band: u32,
  held: Microvolts?,
  sample: i32,
) {
  require pitches.size > 0

  spec chosen = next_pitch(pitches, dead_band, held, sample)

  claim held == chosen
    or every other in pitches { (chosen - sample).abs() <= (other - sample).abs() }
}

// A note never sticks: it's given up once the sample is more than the dead band past the point
// that's halfway to another note.
pub proof fn no_note_sticks(pitches: [Microvolts], dead_band: u32, held: Microvolts?, sample: i32) {
  require pitches.size > 0

  spec chosen = next_pitch(pitches, dead_band, held, sample)

  claim every other in pitches {
    (other <= chosen or 2 * (sample - dead_band) <= chosen + other)
      and (other >= chosen or 2 * (sample + dead_band) > chosen + other)
  }
}

// Samples that are all within the dead band of each other fire at most one trigger after the first
// sample, whose own may be for a new shift or key. If it can't be, they fire at most one in all.
//
// This law and the next repeat the loop of `quantize` to give it an invariant, and are proved to do
// just what it does. Like it, they panic on a list that no tuning has, such as one with no code.
pub fn a_wobble_triggers_once(
  notes: [PlainNote],
  dead_band: u32,
  edit stream: Stream,
  samples: [i32],
  settling_time: u32,
  clock: [Bool]?,
  shift: i32,
) -> List<Frame> {
  require notes.size > 0, (clock?.size else samples.size) == samples.size

  spec pitches = notes.map(note => note.pitch)
  spec is_direct = (old stream).hears_as_chosen(notes, shift)

  // With a clock, the voltage last read counts among them, since it may choose the first note.
  spec is_wobble = are_close(samples, dead_band)
    and (clock is none or are_near(samples, old stream.last_read, dead_band))

  claim same as quantize
  claim if is_wobble { triggers_at_most_once(result, 1) }
  claim if is_wobble and is_direct { triggers_at_most_once(result, 0) }

  var frames = List<Frame>()
  for at, sample in samples {
    invariant frames.size == at and (at > 0 or stream == old stream)
    invariant at == 0 or stream.hears_its_choice(notes, shift)
    invariant if is_direct { stream.heard == stream.chosen }
    invariant if is_wobble and clock is not none { are_near(samples, stream.last_read, dead_band) }
    invariant if is_wobble { triggers_at_most_once(frames, Int(not is_direct)) }

    // A new note is nearest to one of the samples, so none of the others can dislodge it.
    invariant every k, frame in frames {
      if is_wobble and frame.trigger and (k > 0 or is_direct) {
        stream.chosen is some(kept) and stays_on(kept, pitches, dead_band, kept, samples)
      }
    }

    frames.push(stream.play(notes, dead_band, settling_time, shift, sample, clock?.get(at)))
  }

  frames
}

// A note that the last tuning had too is neither retriggered nor dropped, while the samples stay
// within its boundaries and dead band. The law in proved.stet covers shifts and spans too.
pub fn a_shared_note_is_held(
  notes: [PlainNote],
  dead_band: u32,
  edit stream: Stream,
  samples: [i32],
  settling_time: u32,
  clock: [Bool]?,
  shift: i32,
) -> List<Frame> {
  require notes.size > 0, (clock?.size else samples.size) == samples.size

  spec pitches = notes.map(note => note.pitch)
  spec is_direct = (old stream).hears_as_chosen(notes, shift)

  claim same as quantize
  claim every kept in pitches {
    if is_direct and stays_on(kept, pitches, dead_band, old stream.chosen, samples) {
      sustains(result, notes, kept)
    }
  }

  var frames = List<Frame>()
  for at, sample in samples {
    invariant frames.size == at and (at > 0 or stream == old stream)
    invariant every kept in pitches {
      if is_direct and stays_on(kept, pitches, dead_band, old stream.chosen, samples) {
        sustains(frames, notes, kept)
          and (at == 0 or (stream.chosen == kept and stream.heard == kept))
      }
    }

    frames.push(stream.play(notes, dead_band, settling_time, shift, sample, clock?.get(at)))
  }

  frames
}

// Says that a voltage is on `pitch`'s side of the point that's halfway to `other`.
spec fn is_on_its_side(voltage: Int, pitch: Int, other: Int) -> Bool {
  (other <= pitch or 2 * voltage <= pitch + other)
    and (other >= pitch or 2 * voltage > pitch + other)
}

// Says that `pitch` is the same note as the one that was last chosen, and that no sample is more
// than the dead band past its boundaries.
spec fn stays_on(
  pitch: Int,
  pitches: [Microvolts],
  dead_band: Int,
  chosen: Microvolts?,
  samples: [i32],
) -> Bool {
  last = chosen else return false
  is_same_note = (pitch - last).abs() <= 2
    and every other in pitches { is_on_its_side(last, pitch, other) }

  is_same_note and every sample in samples {
    every other in pitches {
      is_on_its_side(sample - dead_band, pitch, other)
        or is_on_its_side(sample + dead_band, pitch, other)
    }
  }
}

// What the laws need of one sample. It keeps a note that it stays on, and any new note is the
// nearest to the voltage last read.
spec fn Stream.has_chosen_by_distance(
  self,
  before: Stream,
  pitches: [Microvolts],
  dead_band: Int,
  sample: i32,
  clock: Bool?,
) -> Bool {
  pitch = @chosen else return false
  (@last_read == sample or (clock is not none and @last_read == before.last_read))
    and (every kept in pitches {
      if stays_on(kept, pitches, dead_band, before.chosen, [sample]) { pitch == kept }
    })
    and (stays_on(pitch, pitches, dead_band, before.chosen, [])
      or every other in pitches { is_on_its_side(@last_read, pitch, other) })
}

// Says that there's no shift and that every note is playable, and that the note last heard was the
// chosen one.
spec fn Stream.hears_as_chosen(self, notes: [PlainNote], shift: Int) -> Bool {
  shift == 0 and @heard == @chosen and notes.all(note => note.code is not none)
}

// Says that the chosen pitch is one of these notes, and that the heard one is its steps from it.
spec fn Stream.hears_its_choice(self, notes: [PlainNote], shift: Int) -> Bool {
  pitches = notes.map(note => note.pitch)
  chosen = @chosen else return false
  index = pitches.find(chosen) else return false
  playable = playable_in(notes)
  pitches.get(max(playable.lowest, min(index + shift, playable.highest))) is some(pitch)
    and @heard == pitch
}

spec fn are_near(samples: [i32], voltage: Int, dead_band: Int) -> Bool {
  every sample in samples { (sample - voltage).abs() <= dead_band }
}

spec fn are_close(samples: [i32], dead_band: Int) -> Bool {
  every sample in samples { are_near(samples, sample, dead_band) }
}

// Says that no two of the frames from `start` on both trigger.
spec fn triggers_at_most_once(frames: [Frame], start: Size) -> Bool {
  every later in start..frames.size {
    every first in start..later { not (frames[first].trigger and frames[later].trigger) }
  }
}

// Says that each frame has the note and code for `pitch`, and no trigger.
spec fn sustains(frames: [Frame], notes: [PlainNote], pitch: Microvolts) -> Bool {
  every frame in frames {
    not frame.trigger and notes.has(PlainNote { number: frame.note, pitch, code: frame.code })
  }
}

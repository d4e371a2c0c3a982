// The words that tie the plain version to rules.stet and timing_rules.stet. None of this runs.

part of plain

// Says that the notes rise, and are numbered one after another.
pub spec fn are_in_order(notes: [PlainNote]) -> Bool {
  are_rising(notes.map(note => note.pitch))
    and every index, note in notes { note.number == notes[0].number + index }
}

// The first and last of the notes that have a code.
pub spec fn playable_in(notes: [PlainNote]) -> Playable {
  Playable {
    lowest: notes.find_where(note => note.code is not none) else 0,
    highest: notes.find_last_where(note => note.code is not none) else 0,
  }
}

// These samples as a stream's next.
spec fn Stream.run(
  self,
  notes: [PlainNote],
  dead_band: Int,
  settling_time: Int,
  shift: Int,
  samples: [i32],
  clock: [Bool]?,
) -> Run {
  Run {
    settings: Settings { pitches: notes.map(note => note.pitch), dead_band, settling_time },
    playable: playable_in(notes),
    start: @state(),
    samples,
    clock,
    shift,
    heard_before: @heard,
  }
}

// Says that the frames are right for a run's first samples, and that the stream has got that far.
spec fn Stream.has_followed(self, run: Run, notes: [PlainNote], frames: [Frame]) -> Bool {
  require notes.size > 0

  @state() == run.state(frames.size)
    and @heard == run.heard_pitch(frames.size)
    and every at, frame in frames { is_right(frame, notes, run, at) }
}

// Says that a frame is the one that the rules give for one of a run's samples.
spec fn is_right(frame: Frame, notes: [PlainNote], run: Run, at: Int) -> Bool {
  require notes.size > 0

  index = frame.note - notes[0].number
  0 <= index < notes.size
    and frame.code == notes[index].code
    and run.gives(at, index, frame.trigger)
}

// What the rules remember of a stream, for choosing its notes.
pub spec fn Stream.state(self) -> State {
  State {
    chosen: @chosen,
    last_read: @last_read,
    is_clock_high: @clock == true,
    wait: match @wait {
      none => :idle
      some(wait) if @clock is none => :settling(@time - wait.began, wait.sample)
      some(wait) => :after_tick(@time - wait.began)
    },
  }
}

// The rule for a heard note is the rule for a chosen one, applied to just the playable pitches.
proof fn only_playable_notes_count(
  pitches: [Microvolts],
  lowest: Size,
  highest: Size,
  heard: Int?,
) {
  require are_rising(pitches), lowest <= highest < pitches.size

  spec playable = pitches[lowest..highest + 1]

  claim are_rising(playable)
  claim every note in lowest..=highest {
    playable[note - lowest] == pitches[note]
      and is_same_note(playable, note - lowest, heard)
        == is_same_heard_note(pitches, Playable { lowest, highest }, note, heard)
  }
}

// The words that tie the plain version to rules.stet and timing_rules.stet. None of this runs.

part of plain

// Says that the notes rise, and are numbered one after another.
pub spec fn are_in_order(notes: [PlainNote]) -> Bool {
  are_rising(notes.map(note => note.pitch))
    and every index, note in notes { note.number == notes[0].number + index }
}

// The first and last of the notes that have a code.
pub spec fn playable_in(notes: [PlainNote]) -> Playable {
  Playable {
    lowest: notes.find_where(note => note.code is not none) else 0,
    highest: notes.find_last_where(note => note.code is not none) else 0,
  }
}

// Says that a frame is the one that the rules give for one of a run's samples.
pub spec fn is_right(frame: Frame, notes: [PlainNote], run: Run, at: Int) -> Bool {
  require notes.size > 0

  index = frame.note - notes[0].number
  0 <= index < notes.size
    and frame.code == notes[index].code
    and run.gives(at, index, frame.trigger)
}

// What the rules remember of a stream, for choosing its notes.
pub spec fn Stream.state(self) -> State {
  State {
    chosen: @chosen,
    last_read: @last_read,
    is_clock_high: @clock == true,
    wait: match @wait {
      none => :idle
      some(wait) if @clock is none => :settling(@time - wait.began, wait.sample)
      some(wait) => :after_tick(@time - wait.began)
    },
  }
}

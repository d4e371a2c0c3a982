// The rules for when a note changes, as the package's claims state them. None of this runs.

part proofs/timing_rules

import ./rules {
  Playable, are_rising, boundary_above, chooses_at_once, heard_note, is_nearest, is_same_heard_note,
  is_same_note, keeps,
}

// A wait has taken this many samples. Without a clock, it also has the sample that began it.
pub spec type Waiting = idle | settling(Int, Int) | after_tick(Int)

// All that a stream remembers for choosing its notes. None of it depends on the tuning or the
// shift.
pub spec data State { chosen: Int?, last_read: Int, is_clock_high: Bool, wait: Waiting }

pub spec data Settings { pitches: List<Int>, dead_band: Int, settling_time: Int }

pub spec fn nearest_note(pitches: [Int], sample: Int) -> Int {
  opaque

  require pitches.size > 0

  claim is_nearest(pitches, result, sample)

  for note in 0..pitches.size - 1 {
    invariant note == 0 or sample > boundary_above(pitches, note - 1)

    if sample <= boundary_above(pitches, note) { return note }
  }

  pitches.size - 1
}

// Returns the note that's held, or none if the stream hasn't started or the tuning has lost it.
pub spec fn Settings.held_note(self, state: State) -> Int? {
  require @pitches.size > 0

  note = nearest_note(@pitches, try state.chosen)
  if is_same_note(@pitches, note, state.chosen) { note } else { none }
}

pub spec fn Settings.fits(self, note: Int, sample: Int) -> Bool {
  keeps(@pitches, @dead_band, note, sample)
}

// The rule for a sample that has no clock.
pub spec fn Settings.next_unclocked(self, state: State, sample: Int) -> State {
  require @pitches.size > 0

  nearest = @pitches[nearest_note(@pitches, sample)]
  moved = State { chosen: nearest, last_read: sample, is_clock_high: false, wait: :idle }
  held = @held_note(state) else return moved
  if @fits(held, sample) { return State { ..moved, chosen: @pitches[held] } }

  (waited, first) = match state.wait {
    :settling(waited, first) if @fits(nearest_note(@pitches, first), sample) => (waited, first)
    else => (0, sample)
  }

  if waited >= @settling_time { return moved }
  State { ..moved, chosen: @pitches[held], wait: :settling(waited + 1, first) }
}

// Returns how long a sample comes after the tick that's waiting, if one is.
pub spec fn State.time_since_tick(self, is_high: Bool) -> Int? {
  if @wait is :after_tick(waited) { return waited }
  if is_high and not @is_clock_high { 0 } else { none }
}

pub spec fn Settings.is_read(self, state: State, clock: Bool?) -> Bool {
  is_high = clock else return true
  state.chosen is none or (state.time_since_tick(is_high) is some(time) and time >= @settling_time)
}

// The rule for a sample that has a clock.
pub spec fn Settings.next_clocked(self, state: State, sample: Int, is_high: Bool) -> State {
  require @pitches.size > 0

  is_read = @is_read(state, is_high)
  last_read = if is_read { sample } else { state.last_read }
  note = match @held_note(state) {
    some(held) if not is_read or @fits(held, sample) => held
    else => nearest_note(@pitches, last_read)
  }

  wait: Waiting = match state.time_since_tick(is_high) {
    some(time) if time < @settling_time => :after_tick(time + 1)
    else => :idle
  }

  State { chosen: @pitches[note], last_read, is_clock_high: is_high, wait }
}

pub spec fn Settings.next(self, state: State, sample: Int, clock: Bool?) -> State {
  opaque

  if @pitches.size == 0 { return state }
  is_high = clock else return @next_unclocked(state, sample)
  @next_clocked(state, sample, is_high)
}

// Says that this note is chosen on the way from one state to the next, and whether it's a new one.
pub spec fn Settings.is_chosen(self, before: State, after: State, note: Int, is_new: Bool) -> Bool {
  0 <= note < @pitches.size
    and after.chosen == @pitches[note]
    and is_new == not is_same_note(@pitches, note, before.chosen)
}

// Some samples in a row, with all that decides what's heard.
pub spec data Run {
  settings: Settings,
  playable: Playable,
  start: State,
  samples: List<i32>,
  clock: List<Bool>?,
  shift: Int,
  // The pitch that was heard before the first of them.
  heard_before: Int?,
}

pub spec fn Run.clock_at(self, at: Int) -> Bool? { @clock?.get(at) }

// Returns the state after the first `count` samples.
pub spec fn Run.state(self, count: Int) -> State {
  if count <= 0 or count > @samples.size { return @start }
  @settings.next(@state(count - 1), @samples[count - 1], @clock_at(count - 1))
}

pub spec fn Run.reads(self, at: Int) -> Bool { @settings.is_read(@state(at), @clock_at(at)) }

pub spec fn Run.chooses(self, at: Int, note: Int, is_new: Bool) -> Bool {
  @settings.is_chosen(@state(at), @state(at + 1), note, is_new)
}

// Returns the pitch that's heard after the first `count` samples.
pub spec fn Run.heard_pitch(self, count: Int) -> Int? {
  opaque

  pitches = @settings.pitches
  if count <= 0 or not @playable.are_among(pitches) { return @heard_before }
  pitches[heard_note(@playable, nearest_note(pitches, try @state(count).chosen), @shift)]
}

// Says that this note and trigger are what's heard at a sample.
pub spec fn Run.gives(self, at: Int, note: Int, trigger: Bool) -> Bool {
  @playable.are_among(@settings.pitches)
    and @playable.has(note)
    and @heard_pitch(at + 1) == @settings.pitches[note]
    and trigger == not is_same_heard_note(@settings.pitches, @playable, note, @heard_pitch(at))
}

// What follows from the rules for when a note changes.

part of timing_rules

pub spec fn Settings.are_valid(self) -> Bool {
  are_rising(@pitches) and @dead_band >= 0 and @settling_time >= 0
}

pub proof fn is_the_nearest_note(pitches: [Int], note: Int, sample: Int) {
  require are_rising(pitches), is_nearest(pitches, note, sample)

  claim note == nearest_note(pitches, sample)
}

pub proof fn Settings.holds_the_same_note(self, state: State) {
  require @are_valid()

  claim every note: Int {
    is_same_note(@pitches, note, state.chosen) == (@held_note(state) == note)
  }
}

// With no settling time and no clock, a sample chooses its note at once, as rules.stet says.
pub proof fn Settings.needs_no_wait(self, state: State, sample: Int, note: Int, trigger: Bool) {
  require @are_valid(), @settling_time == 0
  require if state.wait is :settling(waited, _) { waited >= 0 }
  require chooses_at_once(@pitches, @dead_band, state.chosen, sample, note, trigger)

  spec after = State {
    chosen: @pitches[note],
    last_read: sample,
    is_clock_high: false,
    wait: :idle,
  }

  claim @next(state, sample, none) == after and @is_chosen(state, after, note, trigger)
}

// Without a clock, samples that fit the held note leave the stream at rest on it.
pub proof fn Run.rests(self, note: Int, start: Int, end: Int) {
  require @settings.are_valid(), @clock is none, 0 <= start <= end <= @samples.size
  require 0 <= note < @settings.pitches.size, @state(start).chosen == @settings.pitches[note]
  require every k in start..end { @settings.fits(note, @samples[k]) }

  decreases end - start

  claim every k in start..end { @chooses(k, note, false) }
  claim end == start
    or @state(end) == State {
      chosen: @settings.pitches[note],
      last_read: @samples[end - 1],
      is_clock_high: false,
      wait: :idle,
    }

  if end > start { @rests(note, start, end - 1) }
}

// The state after some samples in which the clock doesn't change, and none is read.
pub spec fn State.after_unread(self, count: Int) -> State {
  State {
    ..self,
    wait: if @wait is :after_tick(waited) { :after_tick(waited + count) } else { :idle },
  }
}

pub proof fn Run.skips(self, note: Int, start: Int, end: Int) {
  spec paused = @state(start)

  require @settings.are_valid(), 0 <= start <= end <= @samples.size
  require 0 <= note < @settings.pitches.size, paused.chosen == @settings.pitches[note]
  require every k in start..end { @clock_at(k) == paused.is_clock_high }
  require if paused.wait is :after_tick(waited) { waited + end - start <= @settings.settling_time }

  decreases end - start

  claim every k in start..end { @chooses(k, note, false) }
  claim end == start or @state(end) == paused.after_unread(end - start)

  if end > start { @skips(note, start, end - 1) }
}

// A block gives the same notes by itself as it does inside a longer run.
pub proof fn Run.splits(self, block: Run, at: Int, end: Int) {
  require block.settings == @settings, block.playable == @playable, block.start == @state(at)
  require block.shift == @shift, block.heard_before == @heard_pitch(at)
  require 0 <= at, 0 <= end <= block.samples.size, at + end <= @samples.size
  require every k in 0..end {
    block.samples[k] == @samples[at + k] and block.clock_at(k) == @clock_at(at + k)
  }

  decreases end

  claim every k in at..=at + end { @state(k) == block.state(k - at) }
  claim every k in at..=at + end { @heard_pitch(k) == block.heard_pitch(k - at) }

  if end > 0 { @splits(block, at, end - 1) }
}

// What's heard at a sample follows from the note that it chooses.
pub proof fn Run.hears(self, at: Int, chosen: Int) {
  require @settings.are_valid(), at >= 0, 0 <= chosen < @settings.pitches.size
  require @playable.are_among(@settings.pitches), @state(at + 1).chosen == @settings.pitches[chosen]

  claim @heard_pitch(at + 1) == @settings.pitches[heard_note(@playable, chosen, @shift)]
}

// Every sample chooses one of the notes.
pub spec fn Run.chosen_note(self, at: Int) -> Int {
  require @settings.are_valid(), 0 <= at < @samples.size

  claim 0 <= result < @settings.pitches.size and @state(at + 1).chosen == @settings.pitches[result]

  nearest_note(@settings.pitches, @state(at + 1).chosen else 0)
}

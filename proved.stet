// Laws of the package's calls. Users can't import this file.

part proofs/proved

import ./calibration { is_in_range }
import ./checks/plain { Frame, PlainNote }
import ./hold { Outputs }
import ./quantizer {
  Calibration, Code, DeadBand, InputSpan, Note, Quantizer, Reading, Scale, SettlingTime, Shift,
  Tuning,
}
import ./rules { heard_note, is_nearest, is_same_heard_note, is_same_note, keeps }
import ./timing_rules { Run, State, is_the_nearest_note, nearest_note }
import ./voltage { Microvolts }

// What came out for some samples.
pub data Heard { notes: List<Note>, codes: List<Code>, triggers: List<Bool> }

spec fn Heard.has_size(self, size: Int) -> Bool {
  @notes.size == size and @codes.size == size and @triggers.size == size
}

spec fn Heard.is_right(self, voice: Quantizer, run: Run) -> Bool {
  outputs = Outputs { notes: @notes, codes: @codes, triggers: @triggers }
  voice.has_followed(run, outputs)
}

// Gives the samples to `process`, or to `process_clocked` if they have a clock, in blocks of these
// sizes, and then in one more for any that are left. The laws go through this, so they hold however
// the stream is split.
fn play(edit voice: Quantizer, samples: [i32], clock: [Bool]?, sizes: [Size]) -> Heard {
  require (clock?.size else samples.size) == samples.size

  spec run = (old voice).run(samples, clock)

  claim result.is_right(voice, run) and voice.has_settings_of(old voice)

  var heard = Heard { notes: [], codes: [], triggers: [] }, at: Size = 0
  for block in 0..sizes.size + 1 {
    invariant at <= samples.size and (block <= sizes.size or at == samples.size)

    // Whatever the blocks were, the stream is where the rules say that it is.
    invariant voice.has_settings_of(old voice) and voice.state() == run.state(at)
    invariant voice.heard_pitch() == run.heard_pitch(at)
    invariant heard.has_size(at) and every k in 0..at {
      run.gives(k, heard.notes[k] - voice.tuning.lowest_note, heard.triggers[k])
        and voice.tuning.codes.get(heard.notes[k] - voice.tuning.lowest_note) == heard.codes[k]
    }

    size = min(sizes.get(block) else samples.size, samples.size - at)
    var notes = List.filled(size, i32(0)), codes = List.filled(size, i32(0))
    var triggers = List.filled(size, false)
    if clock is some(levels) {
      proof run.splits(voice.run(samples[at..at + size], levels[at..at + size]), at, size)
      voice.process_clocked(
        samples[at..at + size],
        levels[at..at + size],
        edit notes,
        edit codes,
        edit triggers,
      )
    } else {
      proof run.splits(voice.run(samples[at..at + size], none), at, size)
      voice.process(samples[at..at + size], edit notes, edit codes, edit triggers)
    }

    heard = Heard {
      notes: heard.notes + notes,
      codes: heard.codes + codes,
      triggers: heard.triggers + triggers,
    }

    at += size
  }

  heard
}

// Says that the plain version's list has just a tuning's notes.
spec fn lists_notes_of(listed: [PlainNote], tuning: Tuning) -> Bool {
  listed.size == tuning.pitches.size and every i, note in listed {
    note.number == tuning.lowest_note + i
      and note.pitch == tuning.pitches[i]
      and note.code == if tuning.playable().has(i) { tuning.codes[i] } else { none }
  }
}

// From the same scale, readings and span, the package and the plain version get the same notes and
// codes.
pub fn a_tuning_matches_the_plain_version(
  scale: Scale,
  readings: [Reading],
  input_span: InputSpan?,
) -> (Tuning, List<PlainNote>) {
  claim if succeeds { lists_notes_of(result.1, result.0) }

  output = Calibration(readings)
  tuning = Tuning(scale, output, input_span)
  listed = plain.notes_within_reach(scale, readings, input_span)
  proof output.has_their_range(readings)
  prove plain.reaches(readings, input_span, scale.exact_pitch(tuning.lowest_note))
  prove listed.size > 0 and plain.reaches(readings, input_span, scale.exact_pitch(listed[0].number))
  prove plain.reaches(readings, input_span, scale.exact_pitch(listed[0].number + listed.size - 1))
  prove every i, note in listed { note.code is none or note.code == tuning.codes[i] } by {
    if note.code is some(code) { output.gives_corrected_code(readings, note.pitch, code) }
  }

  (tuning, listed)
}

// If the package and the plain version remember the same things, they give the same notes, codes
// and triggers for any samples, and still remember the same things. They start that way, and no
// change of tuning or settings touches what's remembered, so they agree on a whole stream.
pub fn process_matches_the_plain_version(
  edit voice: Quantizer,
  listed: [PlainNote],
  edit stream: plain.Stream,
  samples: [i32],
  clock: [Bool]?,
  sizes: [Size],
) -> (Heard, List<Frame>) {
  proved require lists_notes_of(listed, voice.tuning), stream.state() == voice.state()
  proved require stream.heard == voice.heard_pitch()

  spec heard = result.0
  spec frames = result.1

  claim heard.has_size(samples.size) and frames.size == samples.size
  claim stream.state() == voice.state() and stream.heard == voice.heard_pitch()
  claim every k, frame in frames {
    frame.note == heard.notes[k]
      and frame.code == heard.codes[k]
      and frame.trigger == heard.triggers[k]
  }

  prove listed.map(note => note.pitch) == voice.tuning.pitches
  prove listed[voice.tuning.lowest_playable].code is not none
  prove listed[voice.tuning.highest_playable].code is not none
  actual = play(edit voice, samples, clock, sizes)
  (dead_band, settling_time) = (u32(voice.dead_band), u32(voice.settling_time))
  shift = i32(voice.shift)
  (actual, plain.quantize(listed, dead_band, edit stream, samples, settling_time, clock, shift))
}

pub fn a_new_stream_matches_the_plain_version(
  tuning: Tuning,
  dead_band: DeadBand,
  settling_time: SettlingTime,
  shift: Shift,
) -> (Quantizer, plain.Stream) {
  claim result.0.state() == result.1.state() and result.0.heard_pitch() == result.1.heard

  (Quantizer(tuning, dead_band, settling_time, shift), plain.Stream {})
}

// From the first sample after a change, each note is in the new scale and the new output's range,
// and has the new calibration's code.
pub fn only_playable_notes_are_heard(
  edit voice: Quantizer,
  scale: Scale,
  output: Calibration,
  input_span: InputSpan?,
  samples: [i32],
  clock: [Bool]?,
  sizes: [Size],
) -> Heard? {
  claim if result is some(heard) {
    heard.has_size(samples.size) and every k, note in heard.notes {
      output.lowest() <= scale.pitch(note) <= output.highest()
        and output.code(scale.pitch(note)) == heard.codes[k]
    }
  }

  tuning = Tuning(scale, output, input_span) catch _ { return none }
  _ = voice.retune(tuning)
  play(edit voice, samples, clock, sizes)
}

// A trigger fires when the note changes, and at no other time. The first sample's fires unless its
// note is the same as the one last heard, which may have been in another tuning.
pub fn triggers_mark_changes(
  edit voice: Quantizer,
  samples: [i32],
  clock: [Bool]?,
  sizes: [Size],
) -> Heard {
  spec pitches = old voice.tuning.pitches

  claim result.has_size(samples.size)
  claim every k in 1..samples.size {
    result.triggers[k] == (result.notes[k] != result.notes[k - 1])
  }

  claim samples.is_empty()
    or result.triggers[0] != is_same_heard_note(
      pitches,
      voice.tuning.playable(),
      result.notes[0] - voice.tuning.lowest_note,
      (old voice).heard_pitch(),
    )

  play(edit voice, samples, clock, sizes)
}

// After a trigger, there isn't another while the voltage stays within the dead band of the one that
// chose its note. That leaves out a trigger that the shift or the key fired by moving a note that
// was chosen earlier.
pub fn a_wobble_triggers_once(
  edit voice: Quantizer,
  samples: [i32],
  clock: [Bool]?,
  sizes: [Size],
) -> Heard {
  spec run = (old voice).run(samples, clock)

  claim result.has_size(samples.size)
  claim every later in 0..samples.size {
    every first in 0..later {
      if result.has_new_choice(run, first) and stays_near(run, first, later) {
        not result.triggers[later]
      }
    }
  }

  // So the wobble fits the note, and the next law holds it through a new settling time, or a clock
  // that's plugged in or out.
  claim every at, note in result.notes {
    if result.has_new_choice(run, at) {
      note == heard_number(voice, nearest_note(voice.tuning.pitches, chooser(run, at)))
    }
  }

  heard = play(edit voice, samples, clock, sizes)
  prove every at, note in heard.notes {
    if heard.has_new_choice(run, at) {
      chosen = nearest_note(voice.tuning.pitches, chooser(run, at))
      run.chooses(at, chosen, true) and note == heard_number(voice, chosen)
    }
  } by {
    trigger_is_nearest(run, note - voice.tuning.lowest_note, at)
  }

  prove every later in 0..samples.size {
    every first in 0..later {
      if heard.has_new_choice(run, first) and stays_near(run, first, later) {
        not heard.triggers[later]
      }
    }
  } by {
    wobble_is_held(run, nearest_note(voice.tuning.pitches, chooser(run, first)), first, later)
  }

  heard
}

// Returns the note that's heard for the chosen note at this index.
spec fn heard_number(voice: Quantizer, index: Int) -> Int {
  voice.tuning.lowest_note + heard_note(voice.tuning.playable(), index, voice.shift)
}

// Says that a sample triggers, unless it's a run's first, and keeps a chosen note that's shifted or
// isn't playable.
spec fn Heard.has_new_choice(self, run: Run, at: Int) -> Bool {
  @triggers.get(at) == true and not (at == 0 and is_only_moved(run))
}

spec fn is_only_moved(run: Run) -> Bool {
  may_differ = run.shift != 0 or run.heard_before != run.start.chosen
  any note in 0..run.settings.pitches.size {
    run.chooses(0, note, false) and (may_differ or not run.playable.has(note))
  }
}

// A sample that triggers has chosen its own note, unless it's the first since the tuning lost a
// note and the clock doesn't read it.
spec fn chooser(run: Run, at: Int) -> Int {
  require 0 <= at < run.samples.size

  if at > 0 or run.reads(0) { run.samples[at] } else { run.start.last_read }
}

spec fn stays_near(run: Run, first: Int, last: Int) -> Bool {
  require 0 <= first <= last < run.samples.size

  every k in first + 1..=last {
    (run.samples[k] - chooser(run, first)).abs() <= run.settings.dead_band
  }
}

// Says that a sample gives the note that's heard for a chosen one. It only triggers if it's the
// first, and that isn't the note that was heard before. It always is if the chosen note is
// playable, and there's no shift then or now.
spec fn Heard.holds(self, voice: Quantizer, index: Int, heard_before: Int?, at: Int) -> Bool {
  heard = heard_note(voice.tuning.playable(), index, voice.shift)
  @notes.get(at) == heard_number(voice, index)
    and @codes.get(at) == voice.tuning.codes.get(heard)
    and @triggers.get(at)
      == (at == 0
        and not is_same_heard_note(
          voice.tuning.pitches,
          voice.tuning.playable(),
          heard,
          heard_before,
        ))
}

// Changing key neither retriggers nor drops a note that both keys have, for as long as the voltage
// stays within that note's boundaries and dead band in the new key. With a shift, that's the chosen
// note, and only the first sample triggers if its steps now lead to a different one.
pub fn a_shared_note_is_held(
  edit voice: Quantizer,
  key: Tuning,
  index: Size,
  samples: [i32],
  clock: [Bool]?,
  sizes: [Size],
) -> Heard {
  proved require is_same_note(key.pitches, index, voice.chosen_pitch())

  claim result.has_size(samples.size)
  claim every last in 0..samples.size {
    if every sample in samples[..last + 1] { keeps(key.pitches, voice.dead_band, index, sample) } {
      result.holds(voice, index, (old voice).heard_pitch(), last)
    }
  }

  _ = voice.retune(key)
  spec run = voice.run(samples, clock)
  heard = play(edit voice, samples, clock, sizes)
  prove every last in 0..samples.size {
    if every sample in samples[..last + 1] { keeps(key.pitches, voice.dead_band, index, sample) } {
      heard.holds(voice, index, run.heard_before, last)
    }
  } by {
    note_is_held(run, index, 0, last)
    held_note_is_heard(run, index, last)
  }

  heard
}

// Without a clock, a voltage that leaves its chosen note for no more samples than the settling time
// never changes it. It may have left `away` samples ago, perhaps in another tuning that has the
// note. The last claim passes that on to the next samples.
pub fn a_glitch_is_ignored(
  edit voice: Quantizer,
  index: Size,
  away: Size,
  samples: [i32],
  sizes: [Size],
) -> Heard {
  proved require is_same_note(voice.tuning.pitches, index, voice.chosen_pitch())
  proved require has_waited_at_most(voice.state(), away)

  spec run = (old voice).run(samples, none)

  claim result.has_size(samples.size)
  claim every last in 0..samples.size {
    if only_glitches(run, index, away, last + 1) {
      result.holds(voice, index, run.heard_before, last)
    }
  }

  claim if only_glitches(run, index, away, samples.size) {
    has_waited_at_most(voice.state(), time_away(run, index, away, samples.size))
  }

  heard = play(edit voice, samples, none, sizes)
  prove every last in 0..samples.size {
    if only_glitches(run, index, away, last + 1) {
      heard.holds(voice, index, run.heard_before, last)
    }
  } by {
    glitches_are_held(run, index, away, last + 1)
    held_note_is_heard(run, index, last)
  }

  proof if only_glitches(run, index, away, samples.size) {
    glitches_are_held(run, index, away, samples.size)
  }

  heard
}

// Counts the samples in a row, up to `end`, that haven't fitted a note.
spec fn time_away(run: Run, note: Int, at_start: Int, end: Int) -> Int {
  if end <= 0 or end > run.samples.size { return at_start }
  if run.settings.fits(note, run.samples[end - 1]) { return 0 }
  time_away(run, note, at_start, end - 1) + 1
}

spec fn only_glitches(run: Run, note: Int, at_start: Int, end: Int) -> Bool {
  every k in 1..=end {
    time_away(run, note, at_start, k) <= run.settings.settling_time
  }
}

spec fn has_waited_at_most(state: State, time: Int) -> Bool {
  time >= 0 and if state.wait is :settling(waited, _) { waited <= time } else { true }
}

// With a clock, a voltage that isn't read never affects what's heard, then or later.
pub fn an_unread_voltage_is_ignored(
  edit voice: Quantizer,
  edit twin: Quantizer,
  samples: [i32],
  others: [i32],
  clock: [Bool],
  sizes: [Size],
  other_sizes: [Size],
) -> (Heard, Heard) {
  require others.size == samples.size
  proved require twin.has_settings_of(voice), twin.state() == voice.state()
  proved require twin.heard_pitch() == voice.heard_pitch()
  proved require every k in 0..samples.size {
    samples[k] == others[k] or not voice.run(samples, clock).reads(k)
  }

  claim result.0 == result.1 and twin.state() == voice.state()
  claim twin.heard_pitch() == voice.heard_pitch()

  proof if clock.size == samples.size {
    unread_runs_agree(voice.run(samples, clock), twin.run(others, clock), samples.size)
  }

  (play(edit voice, samples, clock, sizes), play(edit twin, others, clock, other_sizes))
}

// Two streams get the same samples, and only one has its shift moved. They go on remembering the
// same things, which no change of tuning or settings touches, so this holds after any number of
// moves.
pub fn a_shift_leaves_the_choice_alone(
  edit voice: Quantizer,
  edit twin: Quantizer,
  shift: Shift,
  samples: [i32],
  clock: [Bool]?,
  sizes: [Size],
  other_sizes: [Size],
) -> (Heard, Heard) {
  require (clock?.size else samples.size) == samples.size
  proved require identical(twin.tuning, voice.tuning), twin.settings() == voice.settings()
  proved require twin.state() == voice.state()

  spec moved = result.0
  spec unmoved = result.1
  spec tuning = old voice.tuning
  spec lowest = tuning.lowest_note + tuning.lowest_playable
  spec highest = tuning.lowest_note + tuning.highest_playable
  spec run = Run { ..(old voice).run(samples, clock), shift }

  claim moved.has_size(samples.size) and unmoved.has_size(samples.size)
  claim twin.state() == voice.state()

  // Once the shift is set back, the notes are as if it had never moved.
  claim if shift == twin.shift {
    moved.notes == unmoved.notes and moved.codes == unmoved.codes
  }

  // From the first sample on, a note is that many steps from the chosen one, or else it's at that
  // end of the output's range. If every note is playable, the chosen one is heard with no shift.
  claim every k, note in moved.notes {
    note == max(lowest, min(tuning.lowest_note + run.chosen_note(k) + shift, highest))
  }

  claim if twin.shift == 0 and tuning.is_all_playable() {
    every k, note in unmoved.notes { moved.notes[k] == max(lowest, min(note + shift, highest)) }
  }

  voice.shift = shift
  spec other = twin.run(samples, clock)
  both = (play(edit voice, samples, clock, sizes), play(edit twin, samples, clock, other_sizes))

  // Both streams choose the same notes, since no rule for choosing looks at the shift.
  proof shifted_runs_agree(run, other, samples.size)
  prove every k in 0..samples.size {
    both.0.notes[k] == heard_number(voice, run.chosen_note(k))
      and both.1.notes[k] == heard_number(twin, run.chosen_note(k))
  } by {
    run.hears(k, run.chosen_note(k))
    other.hears(k, run.chosen_note(k))
  }

  both
}

// README.md's way to change to a stored tuning doesn't copy it, as passing it to `retune` would.
pub fn a_spare_tuning_is_not_copied(edit voice: Quantizer, edit spare: Tuning?) {
  claim never allocates

  if spare.take() is some(next) { spare = voice.retune(next) }
}

// The inductions behind the laws.

part of proved

// A note goes on for as long as each sample keeps it.
proof fn note_is_held(run: Run, note: Int, first: Int, last: Int) {
  require run.settings.are_valid(), 0 <= first <= last < run.samples.size
  require is_same_note(run.settings.pitches, note, run.state(first).chosen)
  require every k in first..=last { run.settings.fits(note, run.samples[k]) }

  decreases last - first

  claim run.chooses(last, note, false)

  if first < last { note_is_held(run, note, first, last - 1) }
  prove is_same_note(run.settings.pitches, note, run.state(last).chosen)
}

// A sample that keeps the chosen note is heard as the same note as the sample before it.
proof fn held_note_is_heard(run: Run, note: Int, at: Int) {
  spec pitches = run.settings.pitches
  spec heard = heard_note(run.playable, note, run.shift)

  require run.settings.are_valid(), 0 <= at < run.samples.size, run.chooses(at, note, false)
  require run.playable.are_among(pitches)

  claim run.gives(
    at,
    heard,
    at == 0 and not is_same_heard_note(pitches, run.playable, heard, run.heard_before),
  )
}

proof fn trigger_is_nearest(run: Run, note: Int, at: Int) {
  spec chosen = nearest_note(run.settings.pitches, chooser(run, at))

  require run.settings.are_valid(), 0 <= at < run.samples.size, run.gives(at, note, true)
  require at > 0 or not is_only_moved(run)

  claim run.chooses(at, chosen, true) and note == heard_note(run.playable, chosen, run.shift)

  actual = run.chosen_note(at)
  run.hears(at, actual)
  new_note_is_nearest(run, actual, at)
}

proof fn new_note_is_nearest(run: Run, note: Int, at: Int) {
  require run.settings.are_valid(), 0 <= at < run.samples.size, run.chooses(at, note, true)

  claim is_nearest(run.settings.pitches, note, chooser(run, at))
}

proof fn wobble_is_held(run: Run, note: Int, first: Int, later: Int) {
  require run.settings.are_valid(), 0 <= first < later < run.samples.size
  require run.chooses(first, note, true), stays_near(run, first, later)
  require run.playable.are_among(run.settings.pitches)

  claim run.gives(later, heard_note(run.playable, note, run.shift), false)

  // The note is the nearest to its chooser, so all that's within the dead band of that fits it.
  new_note_is_nearest(run, note, first)
  note_is_held(run, note, first + 1, later)
}

// A wait is never longer than the time away, so it doesn't come due.
proof fn glitches_are_held(run: Run, note: Int, away: Int, end: Int) {
  require run.settings.are_valid(), run.clock is none, 0 <= end <= run.samples.size
  require is_same_note(run.settings.pitches, note, run.start.chosen)
  require has_waited_at_most(run.start, away), only_glitches(run, note, away, end)

  decreases end

  claim end == 0 or run.chooses(end - 1, note, false)
  claim has_waited_at_most(run.state(end), time_away(run, note, away, end))

  if end > 0 { glitches_are_held(run, note, away, end - 1) }
}

proof fn unread_runs_agree(run: Run, other: Run, end: Int) {
  require other == Run { ..run, samples: other.samples }, other.samples.size == run.samples.size
  require every k in 0..run.samples.size { run.samples[k] == other.samples[k] or not run.reads(k) }
  require 0 <= end <= run.samples.size

  decreases end

  claim every k in 0..=end { run.state(k) == other.state(k) }
  claim every k in 0..=end { run.heard_pitch(k) == other.heard_pitch(k) }

  if end > 0 { unread_runs_agree(run, other, end - 1) }
}

proof fn shifted_runs_agree(run: Run, other: Run, end: Int) {
  require other == Run { ..run, shift: other.shift, heard_before: other.heard_before }
  require 0 <= end <= run.samples.size

  decreases end

  claim every k in 0..=end { run.state(k) == other.state(k) }

  if end > 0 { shifted_runs_agree(run, other, end - 1) }
}

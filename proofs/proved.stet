// The inductions behind the laws.

part of proved

// A note goes on for as long as each sample keeps it.
proof fn note_is_held(run: Run, note: Int, first: Int, last: Int) {
  require run.settings.are_valid(), 0 <= first <= last < run.samples.size
  require is_same_note(run.settings.pitches, note, run.state(first).played)
  require every k in first..=last { run.settings.fits(note, run.samples[k]) }

  decreases last - first

  claim run.gives(last, note, false)

  if first < last { note_is_held(run, note, first, last - 1) }
  prove is_same_note(run.settings.pitches, note, run.state(last).played)
  run.settings.holds_the_same_note(run.state(last))
}

proof fn wobble_is_held(run: Run, note: Int, first: Int, later: Int) {
  require run.settings.are_valid(), 0 <= first < later < run.samples.size
  require run.gives(first, note, true), stays_near(run, first, later)

  claim run.gives(later, note, false)

  run.settings.holds_the_same_note(run.state(first))
  prove first == 0 or run.settings.held_note(run.state(first)) is not none
  prove is_nearest(
    run.settings.pitches,
    note,
    if run.reads(first) { run.samples[first] } else { run.state(first).last_read },
  )
  prove first == 0 or run.reads(first)
  note_is_held(run, note, first + 1, later)
}

// Chooses the notes of a block that has a settling time or a clock. Rows in which nothing happens
// are written with vectors, and the other samples are taken one at a time.

part of quantizer

// Chooses the notes of a block that has a settling time and no clock.
simd fn Quantizer.choose_settling(
  edit self,
  samples: [i32],
  edit notes: [Note],
  edit codes: [Code],
  edit triggers: [Bool],
) {
  require notes.size == samples.size, codes.size == samples.size, triggers.size == samples.size

  spec run = (old self).run(samples, none)

  claim never panics
  claim @has_chosen(run, Outputs { notes, codes, triggers }, samples.size)
  claim @has_settings_of(old self)

  var at: Size = 0
  while at < samples.size {
    invariant @has_chosen(run, Outputs { notes, codes, triggers }, at)
      and @has_settings_of(old self)
    decreases samples.size - at

    if @hold.is_up_to_date(@dead_band) {
      start = at
      at = @hold.sustain_from(start, samples, edit notes, edit codes, edit triggers)
      proof run.rests(@hold.index, start, at)
      if at > start { @timing = Timing.at_rest(samples[at - 1]) }
    }

    end = min(at + row_size, samples.size)
    for k in at..end {
      invariant @has_chosen(run, Outputs { notes, codes, triggers }, k)
        and @has_settings_of(old self)

      triggers[k] = @step_settling(samples[k])
      notes[k] = @hold.note
      codes[k] = @hold.code
    }

    at = end
  }
}

// Chooses the notes of a block that has a clock.
inline fn Quantizer.choose_clocked(
  edit self,
  samples: [i32],
  clock: [Bool],
  edit notes: [Note],
  edit codes: [Code],
  edit triggers: [Bool],
) {
  require notes.size == samples.size, codes.size == samples.size, triggers.size == samples.size
  require clock.size == samples.size

  spec run = (old self).run(samples, clock)

  claim never panics
  claim @has_chosen(run, Outputs { notes, codes, triggers }, samples.size)
  claim @has_settings_of(old self)

  var at: Size = 0
  while at < samples.size {
    // Every sample so far has chosen by the rules, whether its row was skipped or not.
    invariant @has_chosen(run, Outputs { notes, codes, triggers }, at)
    decreases samples.size - at

    end = min(at + row_size, samples.size)
    if end == at + row_size
        and @hold.is_up_to_date(@dead_band)
        and @timing.skip_row(@settling_time, clock, at) {
      proof run.skips(@hold.index, at, end)
      @hold.fill<row_size>(at, edit notes, edit codes, edit triggers)
    } else {
      for k in at..end {
        invariant @has_chosen(run, Outputs { notes, codes, triggers }, k)
          and @has_settings_of(old self)

        triggers[k] = @step_clocked(samples[k], clock[k])
        notes[k] = @hold.note
        codes[k] = @hold.code
      }
    }

    at = end
  }
}

// Takes one sample that has no clock, and returns true if it chooses a new note.
inline fn Quantizer.step_settling(edit self, sample: i32) -> Bool {
  claim never panics
  claim @has_stepped(old self, sample, none, result)

  proof if @timing.wait is :settling(wait) {
    is_the_nearest_note(@tuning.pitches, wait.index, wait.first_sample)
  }

  has_note = @refresh_hold()
  if has_note and not @hold.window.has(sample) {
    is_due = @timing.settle(@tuning, @dead_band, @settling_time, sample)
    if is_due { @move_to(sample) }
    return is_due
  }

  @timing = Timing.at_rest(sample)
  if not has_note { @move_to(sample) }
  not has_note
}

// Takes one sample and its clock, and returns true if it chooses a new note.
inline fn Quantizer.step_clocked(edit self, sample: i32, is_high: Bool) -> Bool {
  claim never panics
  claim @has_stepped(old self, sample, is_high, result)

  is_read = @timing.follow_clock(@settling_time, is_high) or @hold.is_silent()
  if is_read { @timing.last_read = sample }

  is_new = not @refresh_hold() or (is_read and not @hold.window.has(sample))
  if is_new { @move_to(@timing.last_read) }
  is_new
}

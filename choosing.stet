// Chooses the notes of a block that has no settling time and no clock, a row at a time.

part of quantizer

// Chooses the notes from `start` to the end of the block.
simd fn Quantizer.choose_from(
  edit self,
  start: Size,
  samples: [i32],
  edit notes: [Note],
  edit codes: [Code],
  edit triggers: [Bool],
) {
  require notes.size == samples.size, codes.size == samples.size, triggers.size == samples.size
  require start < samples.size

  spec earlier = old Outputs { notes, codes, triggers }

  claim never panics
  claim if (old self).is_ready() {
    @has_advanced(
      old self,
      samples,
      earlier,
      Outputs { notes, codes, triggers },
      start,
      samples.size,
    )
  }

  claim if start == 0 and not (old self).is_ready() {
    @has_chosen_at_once((old self).chosen_pitch(), samples, notes, codes, triggers)
  }

  starts_new_note = not @refresh_hold()
  if starts_new_note { @move_to(samples[start]) }

  spec ready = self
  var at = start
  loop {
    invariant @has_advanced(ready, samples, earlier, Outputs { notes, codes, triggers }, start, at)
    decreases samples.size - at

    at = @hold.sustain_from(at, samples, edit notes, edit codes, edit triggers)
    if at + row_size > samples.size { break }
    at = @choose_row(at, samples, edit notes, edit codes, edit triggers)
  }

  if at + half_row <= samples.size {
    row = rows.load<half_row>(samples, at)
    if @hold.window.has_all(row, row) {
      @hold.fill<half_row>(at, edit notes, edit codes, edit triggers)
      at += half_row
    } else {
      at = @choose_row(at, samples, edit notes, edit codes, edit triggers)
    }
  }

  @choose_singly(at, samples, edit notes, edit codes, edit triggers)
  spec later = Outputs { notes, codes, triggers }
  prove @has_advanced(ready, samples, earlier, later, start, samples.size)
  if starts_new_note { triggers[start] = true }
  proof if start == 0 and not (old self).is_ready() {
    @chooses_afresh(ready, (old self).chosen_pitch(), samples, earlier, later, starts_new_note)
  }
}

// Chooses the last few notes of a block, which wouldn't fill a row.
inline fn Quantizer.choose_singly(
  edit self,
  start: Size,
  samples: [i32],
  edit notes: [Note],
  edit codes: [Code],
  edit triggers: [Bool],
) {
  require notes.size == samples.size, codes.size == samples.size, triggers.size == samples.size
  proved require @is_ready(), start <= samples.size

  spec earlier = old Outputs { notes, codes, triggers }

  claim never panics
  claim @has_advanced(
    old self,
    samples,
    earlier,
    Outputs { notes, codes, triggers },
    start,
    samples.size,
  )

  for at in start..samples.size {
    triggers[at] = not @hold.window.has(samples[at])
    if triggers[at] { @move_to(samples[at]) }
    notes[at] = @hold.note
    codes[at] = @hold.code
  }
}

// Brings the hold up to date with the tuning and the dead band. Returns false if there's no note to
// hold, because the stream hasn't started or the tuning has lost it.
inline fn Quantizer.refresh_hold(edit self) -> Bool {
  spec held = (old self).settings().held_note((old self).state())

  claim never panics
  claim result == (held is not none)
  claim if result { @is_ready() and held == @hold.index }

  if @hold.is_up_to_date(@dead_band) { return true }
  same_note = @tuning.find(@hold.pitch) else return false
  @hold = Hold(@tuning, same_note, @dead_band)
  true
}

// This is `simd` so that it isn't inlined into the caller of `process`, where it would make a
// steady sample in a block of 1 take over twice as long.
simd fn Quantizer.move_to(edit self, sample: i32) {
  claim never panics
  claim @is_ready() and is_nearest(@tuning.pitches, @hold.index, sample)
  claim @hold.index == nearest_note(@tuning.pitches, sample)

  @hold = Hold(@tuning, @tuning.nearest(sample), @dead_band)
}

// Runs both passes over the next double row, row or half row, and returns where they end.
simd fn Quantizer.choose_row(
  edit self,
  at: Size,
  samples: [i32],
  edit notes: [Note],
  edit codes: [Code],
  edit triggers: [Bool],
) -> Size {
  require notes.size == samples.size, codes.size == samples.size, triggers.size == samples.size
  require at + half_row <= samples.size
  proved require @is_ready()

  spec earlier = old Outputs { notes, codes, triggers }

  claim never panics
  claim at < result <= samples.size
  claim @has_advanced(old self, samples, earlier, Outputs { notes, codes, triggers }, at, result)

  simd.enable_gathers()
  simd512.enable()

  // Both calls do the same. But after this test, the second is compiled without the searches that
  // an uneven scale or a wide dead band needs, and has few registers to save.
  cells = @tuning.fold.cells
  if cells.layout is not :equal(_) or @dead_band > cells.widest_band {
    return @choose_any_row(at, samples, edit notes, edit codes, edit triggers)
  }

  @choose_widest_row(at, samples, edit notes, edit codes, edit triggers)
}

simd fn Quantizer.choose_any_row(
  edit self,
  at: Size,
  samples: [i32],
  edit notes: [Note],
  edit codes: [Code],
  edit triggers: [Bool],
) -> Size {
  require notes.size == samples.size, codes.size == samples.size, triggers.size == samples.size
  require at + half_row <= samples.size
  proved require @is_ready()

  spec earlier = old Outputs { notes, codes, triggers }

  claim never panics
  claim at < result <= samples.size
  claim @has_advanced(old self, samples, earlier, Outputs { notes, codes, triggers }, at, result)

  simd.enable_gathers()
  simd512.enable()
  @choose_widest_row(at, samples, edit notes, edit codes, edit triggers)
}

inline fn Quantizer.choose_widest_row(
  edit self,
  at: Size,
  samples: [i32],
  edit notes: [Note],
  edit codes: [Code],
  edit triggers: [Bool],
) -> Size {
  require notes.size == samples.size, codes.size == samples.size, triggers.size == samples.size
  require at + half_row <= samples.size
  proved require @is_ready()

  spec earlier = old Outputs { notes, codes, triggers }

  claim never panics
  claim at < result <= samples.size
  claim @has_advanced(old self, samples, earlier, Outputs { notes, codes, triggers }, at, result)

  if at + double_row <= samples.size {
    @choose_lanes<double_row>(at, samples, edit notes, edit codes, edit triggers)
  } else if at + row_size <= samples.size {
    @choose_lanes<row_size>(at, samples, edit notes, edit codes, edit triggers)
  } else {
    @choose_lanes<half_row>(at, samples, edit notes, edit codes, edit triggers)
  }
}

inline fn Quantizer.choose_lanes<lanes>(
  edit self,
  at: Size,
  samples: [i32],
  edit notes: [Note],
  edit codes: [Code],
  edit triggers: [Bool],
) -> Size {
  require notes.size == samples.size, codes.size == samples.size, triggers.size == samples.size
  require at + lanes <= samples.size
  proved require @is_ready(), lanes <= double_row, lanes % half_row == 0

  spec earlier = old Outputs { notes, codes, triggers }

  claim never panics
  claim result == at + lanes
  claim @has_advanced(old self, samples, earlier, Outputs { notes, codes, triggers }, at, result)

  for k in 0..lanes / row_size { samples.prefetch(at + row_size * k + prefetch_distance) }
  (row, held) = (rows.load<lanes>(samples, at), @hold.index)
  chosen = chatter.suppress(@tuning, @dead_band, held, row, @tuning.fold.place(row))
  corrected = rows.gather(@tuning.codes, chosen)
  previous = rows.shift_in(held, chosen)

  // This sum is the number of one of the tuning's notes, so it doesn't wrap.
  var numbers = [i32(0); lanes]
  for k in 0..lanes { numbers[k] = @tuning.lowest_note +% chosen[k] }

  rows.store(edit notes, at, numbers)
  rows.store(edit codes, at, corrected)
  for k in 0..lanes { triggers[at + k] = chosen[k] != previous[k] }
  @hold = Hold(@tuning, chosen[lanes - 1], @dead_band)
  at + lanes
}

// Turns the notes that a block chooses into those that are heard, if they may differ.

part of quantizer

// Says that the chosen notes and their triggers may not be the ones that are heard.
inline fn Quantizer.needs_last_pass(self) -> Bool {
  claim result == not @hears_as_chosen()

  (@shift | @heard_may_differ) != 0
}

// Returns the pitch last heard, or `no_pitch`. The claims' `heard_pitch` checks this, so keep the
// two apart.
inline fn Quantizer.read_heard_pitch(self) -> i32 {
  if @heard_may_differ == 0 { @hold.pitch } else { @saved_heard_pitch }
}

// Does the work of `process` for a block that needs the last pass. This is `simd` so that it isn't
// inlined into the caller of `process`.
simd fn Quantizer.process_with_last_pass(
  edit self,
  samples: [i32],
  edit notes: [Note],
  edit codes: [Code],
  edit triggers: [Bool],
) {
  require notes.size == samples.size, codes.size == samples.size, triggers.size == samples.size
  require samples.size > 0

  spec run = (old self).run(samples, none)

  claim never panics
  claim @has_followed(run, Outputs { notes, codes, triggers })
  claim @has_settings_of(old self)

  heard_before = @read_heard_pitch()
  if @settling_time > 0 {
    @choose_settling(samples, edit notes, edit codes, edit triggers)
  } else {
    @timing.read_at_once(samples)
    spec ready = self
    @choose_from(0, samples, edit notes, edit codes, edit triggers)
    spec now = Outputs { notes, codes, triggers }
    proof if ready.is_ready() {
      @chooses_on(ready, samples, old Outputs { notes, codes, triggers }, now)
    }

    proof @follows_at_once(old self, samples, now)
  }

  spec chosen = Outputs { notes, codes, triggers }
  spec chooser = self
  @run_last_pass(heard_before, edit notes, edit codes, edit triggers)
  spec heard = Outputs { notes, codes, triggers }
  proof chooser.follows_after_last_pass(run, chosen, heard_before, heard)
}

// Takes a block's chosen notes and the pitch heard before them, and writes what's heard.
inline fn Quantizer.run_last_pass(
  edit self,
  heard_before: i32,
  edit notes: [Note],
  edit codes: [Code],
  edit triggers: [Bool],
) {
  require notes.size > 0, codes.size == notes.size, triggers.size == notes.size
  proved require every note in notes { 0 <= note - @tuning.lowest_note < @tuning.pitches.size }

  @saved_heard_pitch =
    last_pass.apply(@tuning, @shift, heard_before, edit notes, edit codes, edit triggers)
  @heard_may_differ = Int(@shift != 0 or not @tuning.is_all_playable())
}

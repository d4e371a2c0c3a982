// Turns the notes that a block chooses into those that are heard, if they may differ.

part of quantizer

// Says that the chosen notes and their triggers may not be the ones that are heard.
inline fn Quantizer.needs_last_pass(self) -> Bool {
  claim result == not @hears_as_chosen()

  (@shift | @heard_may_differ) != 0
}

// Before a stream's first sample, this is too low for any tuning to have.
inline fn Quantizer.sounding_pitch(self) -> i32 {
  if @heard_may_differ == 0 { @hold.pitch } else { @heard_pitch }
}

// Does the work of `process` for a block that needs the last pass. This is `simd` so that it isn't
// inlined into the caller of `process`.
simd fn Quantizer.process_with_last_pass(
  edit self,
  samples: [i32],
  edit notes: [Note],
  edit codes: [Code],
  edit triggers: [Bool],
) {
  require notes.size == samples.size, codes.size == samples.size, triggers.size == samples.size
  require samples.size > 0

  spec run = (old self).run(samples, none)

  claim never panics
  claim @has_followed(run, Outputs { notes, codes, triggers })
  claim @has_settings_of(old self)

  played = @sounding_pitch()
  if @settling_time > 0 {
    @choose_settling(samples, edit notes, edit codes, edit triggers)
  } else {
    @timing.read_at_once(samples)
    spec ready = self
    @choose_from(0, samples, edit notes, edit codes, edit triggers)
    spec now = Outputs { notes, codes, triggers }
    proof if ready.is_ready() {
      @chooses_on(ready, samples, old Outputs { notes, codes, triggers }, now)
    }

    proof @follows_at_once(old self, samples, now)
  }

  spec chosen = Outputs { notes, codes, triggers }
  spec chooser = self
  @run_last_pass(played, edit notes, edit codes, edit triggers)
  proof chooser.follows_after_last_pass(run, chosen, played, Outputs { notes, codes, triggers })
}

// Takes a block's chosen notes and the pitch played before them, and writes what plays.
inline fn Quantizer.run_last_pass(
  edit self,
  played: i32,
  edit notes: [Note],
  edit codes: [Code],
  edit triggers: [Bool],
) {
  require notes.size > 0, codes.size == notes.size, triggers.size == notes.size
  proved require every note in notes { 0 <= note - @tuning.lowest_note < @tuning.pitches.size }

  @heard_pitch = last_pass.apply(@tuning, @shift, played, edit notes, edit codes, edit triggers)
  @heard_may_differ = Int(@shift != 0 or not @tuning.is_all_playable())
}

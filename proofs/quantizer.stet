// How the parts of a block add up to the whole.

part of quantizer

spec fn Quantizer.is_ready(self) -> Bool { @hold.is_up_to_date(@dead_band) }

// Says that a sample chooses this note, code and trigger after the note `previous`.
spec fn Quantizer.is_next(
  self,
  previous: Int,
  sample: Int,
  note: Int,
  code: Int,
  trigger: Bool,
) -> Bool {
  (held, index) = (previous - @tuning.lowest_note, note - @tuning.lowest_note)
  0 <= index < @tuning.codes.size
    and follows(@tuning.pitches, @dead_band, held, sample, index)
    and code == @tuning.codes[index]
    and trigger == (note != previous)
}

// Says that the samples from `start` to `end` have chosen their notes since `before`, and that the
// outputs for earlier ones are as they were.
spec fn Quantizer.has_advanced(
  self,
  before: Quantizer,
  samples: [i32],
  earlier: Outputs,
  now: Outputs,
  start: Int,
  end: Int,
) -> Bool {
  identical(@tuning, before.tuning)
    and @dead_band == before.dead_band
    and @is_ready()
    and 0 <= start <= end <= samples.size
    and now.have_size(samples.size)
    and now.agree_before(earlier, start)
    and @hold.note == (if end == start { before.hold.note } else { now.notes[end - 1] })
    and every k in start..end {
      before.is_next(
        if k == start { before.hold.note } else { now.notes[k - 1] },
        samples[k],
        now.notes[k],
        now.codes[k],
        now.triggers[k],
      )
    }
}

// A step from one of this tuning's notes is a step from its pitch.
proof fn Quantizer.next_is_chosen(
  self,
  previous: Int,
  sample: Int,
  note: Int,
  code: Int,
  trigger: Bool,
) {
  spec held = previous - @tuning.lowest_note

  require 0 <= held < @tuning.pitches.size, @is_next(previous, sample, note, code, trigger)

  claim chooses_at_once(
    @tuning.pitches,
    @dead_band,
    @tuning.pitches[held],
    sample,
    note - @tuning.lowest_note,
    trigger,
  )
}

// `ready` holds the note that's the same as the pitch last chosen. If there's no such note, it
// holds the one that's nearest to the first sample, and that sample's trigger is set afterward.
proof fn Quantizer.chooses_afresh(
  self,
  ready: Quantizer,
  chosen: Int?,
  samples: [i32],
  earlier: Outputs,
  now: Outputs,
  is_new: Bool,
) {
  require samples.size > 0, ready.is_ready()
  require @has_advanced(ready, samples, earlier, now, 0, samples.size)
  require is_new or is_same_note(@tuning.pitches, ready.hold.index, chosen)
  require not is_new or is_nearest(@tuning.pitches, ready.hold.index, samples[0])
  require not is_new
    or every held in 0..@tuning.pitches.size { not is_same_note(@tuning.pitches, held, chosen) }

  spec triggers = if is_new { now.triggers.with_item_at(0, true) } else { now.triggers }

  claim @has_chosen_at_once(chosen, samples, now.notes, now.codes, triggers)

  prove every k, sample in samples {
    chooses_at_once(
      @tuning.pitches,
      @dead_band,
      @pitch_before(chosen, now.notes, k),
      sample,
      now.notes[k] - @tuning.lowest_note,
      triggers[k],
    )
  } by {
    if k > 0 {
      ready.next_is_chosen(now.notes[k - 1], sample, now.notes[k], now.codes[k], now.triggers[k])
    }
  }
}

proof fn Quantizer.chooses_on(
  self,
  ready: Quantizer,
  samples: [i32],
  earlier: Outputs,
  now: Outputs,
) {
  require ready.is_ready(), @has_advanced(ready, samples, earlier, now, 0, samples.size)

  claim @has_chosen_at_once(ready.chosen_pitch(), samples, now.notes, now.codes, now.triggers)

  if samples.size > 0 {
    @chooses_afresh(ready, ready.chosen_pitch(), samples, earlier, now, false)
  }
}

// Says that one sample has chosen its note since `before`, and gave this trigger.
spec fn Quantizer.has_stepped(
  self,
  before: Quantizer,
  sample: Int,
  clock: Bool?,
  trigger: Bool,
) -> Bool {
  @has_settings_of(before)
    and @is_ready()
    and @state() == before.settings().next(before.state(), sample, clock)
    and before.settings().is_chosen(before.state(), @state(), @hold.index, trigger)
}

// With no settling time, choosing each note at once is what the rules for waiting come to.
proof fn Quantizer.follows_at_once(self, before: Quantizer, samples: [i32], now: Outputs) {
  require @has_settings_of(before), @settling_time == 0, now.have_size(samples.size)
  require @has_chosen_at_once(before.chosen_pitch(), samples, now.notes, now.codes, now.triggers)
  require @timing
    == if samples.is_empty() { before.timing } else { Timing.at_rest(samples[samples.size - 1]) }

  claim @has_chosen(before.run(samples, none), now, samples.size)

  @follows_so_far(before, samples, now, samples.size)
}

proof fn Quantizer.follows_so_far(self, before: Quantizer, samples: [i32], now: Outputs, end: Int) {
  require @has_settings_of(before),
    @settling_time == 0,
    now.have_size(samples.size),
    0 <= end <= samples.size
  require @has_chosen_at_once(before.chosen_pitch(), samples, now.notes, now.codes, now.triggers)

  decreases end

  spec run = before.run(samples, none)

  claim every k in 0..end {
    run.chooses(k, now.notes[k] - @tuning.lowest_note, now.triggers[k])
  }

  claim end == 0
    or run.state(end) == Timing.at_rest(samples[end - 1])
      .state(@pitch_before(before.chosen_pitch(), now.notes, end))

  if end > 0 {
    k = end - 1
    @follows_so_far(before, samples, now, k)
    @settings()
      .needs_no_wait(run.state(k), samples[k], now.notes[k] - @tuning.lowest_note, now.triggers[k])
  }
}

// Without the last pass, the notes that a run chooses are those that are heard.
proof fn Quantizer.follows_as_chosen(self, run: Run, now: Outputs) {
  require run.settings == @settings(),
    run.playable == @tuning.playable(),
    @has_chosen(run, now, run.samples.size)
  require @hears_as_chosen(), run.shift == 0, run.heard_before == run.start.chosen

  claim @has_followed(run, now)

  prove every k in 0..=run.samples.size { run.heard_pitch(k) == run.state(k).chosen } by {
    if k > 0 { run.hears(k - 1, now.notes[k - 1] - @tuning.lowest_note) }
  }
}

// The last pass turns the notes that a run chooses into those that are heard.
proof fn Quantizer.follows_after_last_pass(
  self,
  run: Run,
  chosen: Outputs,
  heard_before: i32,
  now: Outputs,
) {
  spec size = run.samples.size

  require size > 0,
    run.settings == @settings(),
    run.playable == @tuning.playable(),
    @has_chosen(run, chosen, size)
  require last_pass.has_heard_notes(@tuning, run.shift, chosen.notes, now, size)
  require heard_before == (run.heard_before else no_pitch)
  require now.triggers[0] == not is_same_heard_note(
    @tuning.pitches,
    run.playable,
    now.notes[0] - @tuning.lowest_note,
    heard_before,
  )

  claim every k in 0..size {
    run.gives(k, now.notes[k] - @tuning.lowest_note, now.triggers[k])
  }

  prove every k in 0..size {
    run.heard_pitch(k + 1) == @tuning.pitches[now.notes[k] - @tuning.lowest_note]
  } by {
    run.hears(k, chosen.notes[k] - @tuning.lowest_note)
  }
}

// The words that a quantizer's claims use. None of this runs.

part of quantizer

// For claims: the pitch that the voltage last chose, or none before the stream's first sample.
pub spec fn Quantizer.chosen_pitch(self) -> Int? { @hold.chosen_pitch() }

// For claims: the pitch last played, or none before the stream's first sample.
pub spec fn Quantizer.last_pitch(self) -> Int? {
  if @needs_last_pass == 0 { return @chosen_pitch() }
  if @heard_pitch == i32.min_value() { none } else { @heard_pitch }
}

// For claims: says that there's no shift and that every note is playable, as has been so since the
// last sample was played. Then each note is heard as it's chosen.
pub spec fn Quantizer.is_unshifted(self) -> Bool { @shift == 0 and @needs_last_pass == 0 }

// For claims: all that the stream remembers for choosing its notes, and how it's set to do so.
internal spec fn Quantizer.state(self) -> State { @timing.state(@chosen_pitch()) }

internal spec fn Quantizer.settings(self) -> Settings {
  Settings { pitches: @tuning.pitches, dead_band: @dead_band, settling_time: @settling_time }
}

internal spec fn Quantizer.has_settings_of(self, other: Quantizer) -> Bool {
  identical(@tuning, other.tuning)
    and @dead_band == other.dead_band
    and @settling_time == other.settling_time
    and @shift == other.shift
}

// For claims: these samples as the stream's next. timing_rules.stet says what they should play.
internal spec fn Quantizer.run(self, samples: [i32], clock: [Bool]?) -> Run {
  Run {
    settings: @settings(),
    playable: @tuning.playable(),
    start: @state(),
    samples,
    clock,
    shift: @shift,
    played: @last_pitch(),
  }
}

// For claims: says that the outputs are right for a run, and that the stream has got to its end.
internal spec fn Quantizer.has_followed(self, run: Run, outputs: Outputs) -> Bool {
  outputs.have_size(run.samples.size)
    and @state() == run.state(run.samples.size)
    and @last_pitch() == run.sounding(run.samples.size)
    and every k in 0..run.samples.size {
      run.gives(k, outputs.notes[k] - @tuning.lowest_note, outputs.triggers[k])
        and @tuning.codes.get(outputs.notes[k] - @tuning.lowest_note) == outputs.codes[k]
    }
}

// For claims: says that the outputs have the notes that a run's first `end` samples choose, and
// that the stream has got that far.
spec fn Quantizer.has_chosen(self, run: Run, outputs: Outputs, end: Int) -> Bool {
  outputs.have_size(run.samples.size)
    and 0 <= end <= run.samples.size
    and @state() == run.state(end)
    and every k in 0..end {
      run.chooses(k, outputs.notes[k] - @tuning.lowest_note, outputs.triggers[k])
        and @tuning.codes.get(outputs.notes[k] - @tuning.lowest_note) == outputs.codes[k]
    }
}

// For claims: says that these outputs are right for a block that has no settling time, clock or
// shift, and that its last note is remembered. `played` is the pitch before the block. The rule for
// each sample is in rules.stet.
pub spec fn Quantizer.has_played(
  self,
  played: Int?,
  samples: [i32],
  notes: [Note],
  codes: [Code],
  triggers: [Bool],
) -> Bool {
  require notes.size == samples.size, codes.size == samples.size, triggers.size == samples.size

  @chosen_pitch() == @pitch_before(played, notes, samples.size) and every k, sample in samples {
    plays(
      @tuning.pitches,
      @dead_band,
      @pitch_before(played, notes, k),
      sample,
      notes[k] - @tuning.lowest_note,
      triggers[k],
    ) and @tuning.codes.get(notes[k] - @tuning.lowest_note) == codes[k]
  }
}

pub spec fn Quantizer.pitch_before(self, played: Int?, notes: [Note], k: Int) -> Int? {
  require 0 <= k <= notes.size

  if k == 0 { return played }
  index = notes[k - 1] - @tuning.lowest_note
  if 0 <= index < @tuning.pitches.size { @tuning.pitches[index] } else { none }
}

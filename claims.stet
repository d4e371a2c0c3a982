// The words that a quantizer's claims use. None of this runs.
//
// Four of them say that a block's outputs are right. Each is proved from the one above it.
// - `has_advanced` is for part of a block that has no settling time and no clock. It goes from note
//   to note within one tuning, as the row loops do, and is in proofs/quantizer.stet.
// - `has_chosen_at_once` is for the whole of such a block. It starts from a pitch, which may have
//   been in another tuning, and is in the terms of rules.stet.
// - `has_chosen` is for a block with any settling time or clock, in the terms of timing_rules.stet.
//   The loops in waiting.stet prove it directly.
// - `has_followed` is about the notes that are heard, where the others are about the chosen ones.
//   It's what `process` and `process_clocked` promise, and all that proved.stet relies on.

part of quantizer

// The pitch that the voltage last chose, or none before the stream's first sample.
pub spec fn Quantizer.chosen_pitch(self) -> Int? { @hold.chosen_pitch() }

// The pitch last heard, or none before the stream's first sample.
pub spec fn Quantizer.heard_pitch(self) -> Int? {
  if @heard_may_differ == 0 { return @chosen_pitch() }
  if @saved_heard_pitch == no_pitch { none } else { @saved_heard_pitch }
}

// Says that there's no shift and that every note is playable, as has been so since the last
// sample. Then each note is heard as it's chosen.
pub spec fn Quantizer.hears_as_chosen(self) -> Bool { @shift == 0 and @heard_may_differ == 0 }

// All that the stream remembers for choosing its notes, and how it's set to do so.
internal spec fn Quantizer.state(self) -> State { @timing.state(@chosen_pitch()) }

internal spec fn Quantizer.settings(self) -> Settings {
  Settings { pitches: @tuning.pitches, dead_band: @dead_band, settling_time: @settling_time }
}

internal spec fn Quantizer.has_settings_of(self, other: Quantizer) -> Bool {
  identical(@tuning, other.tuning)
    and @dead_band == other.dead_band
    and @settling_time == other.settling_time
    and @shift == other.shift
}

// These samples as the stream's next. timing_rules.stet says what should be heard.
internal spec fn Quantizer.run(self, samples: [i32], clock: [Bool]?) -> Run {
  Run {
    settings: @settings(),
    playable: @tuning.playable(),
    start: @state(),
    samples,
    clock,
    shift: @shift,
    heard_before: @heard_pitch(),
  }
}

// Says that the outputs have the notes that a block chooses with no settling time and no clock, and
// that its last note is remembered. `chosen` is the pitch before the block.
pub spec fn Quantizer.has_chosen_at_once(
  self,
  chosen: Int?,
  samples: [i32],
  notes: [Note],
  codes: [Code],
  triggers: [Bool],
) -> Bool {
  require notes.size == samples.size, codes.size == samples.size, triggers.size == samples.size

  @chosen_pitch() == @pitch_before(chosen, notes, samples.size) and every k, sample in samples {
    chooses_at_once(
      @tuning.pitches,
      @dead_band,
      @pitch_before(chosen, notes, k),
      sample,
      notes[k] - @tuning.lowest_note,
      triggers[k],
    ) and @tuning.codes.get(notes[k] - @tuning.lowest_note) == codes[k]
  }
}

pub spec fn Quantizer.pitch_before(self, chosen: Int?, notes: [Note], k: Int) -> Int? {
  require 0 <= k <= notes.size

  if k == 0 { return chosen }
  index = notes[k - 1] - @tuning.lowest_note
  if 0 <= index < @tuning.pitches.size { @tuning.pitches[index] } else { none }
}

// Says that the outputs have the notes that a run's first `end` samples choose, and
// that the stream has got that far.
spec fn Quantizer.has_chosen(self, run: Run, outputs: Outputs, end: Int) -> Bool {
  outputs.have_size(run.samples.size)
    and 0 <= end <= run.samples.size
    and @state() == run.state(end)
    and every k in 0..end {
      run.chooses(k, outputs.notes[k] - @tuning.lowest_note, outputs.triggers[k])
        and @tuning.codes.get(outputs.notes[k] - @tuning.lowest_note) == outputs.codes[k]
    }
}

// Says that the outputs are right for a run, and that the stream has got to its end.
internal spec fn Quantizer.has_followed(self, run: Run, outputs: Outputs) -> Bool {
  outputs.have_size(run.samples.size)
    and @state() == run.state(run.samples.size)
    and @heard_pitch() == run.heard_pitch(run.samples.size)
    and every k in 0..run.samples.size {
      run.gives(k, outputs.notes[k] - @tuning.lowest_note, outputs.triggers[k])
        and @tuning.codes.get(outputs.notes[k] - @tuning.lowest_note) == outputs.codes[k]
    }
}

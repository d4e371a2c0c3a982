// Snaps streams of pitch voltages to any musical scale, and corrects them for each output's
// measured errors.
//
// This file has a quantizer's four calls, and its parts do their work.
// - choosing.stet chooses the notes of a block that has no settling time and no clock.
// - waiting.stet chooses those of a block that has either.
// - hearing.stet turns the chosen notes into the heard ones, if they may differ.
// - claims.stet explains the words that the claims use.

pub module

// The only `panic` is in `Scale.from_cents`, which an audio callback doesn't call.
must only panic explicitly

part choosing, waiting, hearing, claims, proofs/quantizer

import cpu/simd
import cpu/simd512

import ./calibration
import ./chatter
import ./hold { Hold, Outputs, prefetch_distance }
import ./last_pass
import ./rows { double_row, half_row, row_size }
import ./rules {
  chooses_at_once, follows, heard_note, is_nearest, is_same_heard_note, is_same_note,
}
import ./scale
import ./timing { Timing }
import ./timing_rules { Run, Settings, State, is_the_nearest_note, nearest_note }
import ./tuning
import ./voltage { no_pitch }

pub type Calibration = calibration.Calibration
pub type CalibrationError = calibration.CalibrationError
pub type Code = calibration.Code
pub type DeadBand = chatter.DeadBand
pub type InputSpan = voltage.InputSpan
pub type Microvolts = voltage.Microvolts
pub type NoNoteInRange = tuning.NoNoteInRange
pub type Note = scale.Note
pub type Reading = calibration.Reading
pub type Scale = scale.Scale
pub type ScaleError = scale.ScaleError
pub type SettlingTime = timing.SettlingTime
pub type Shift = last_pass.Shift
pub type Tuning = tuning.Tuning

// A Bool that `plays_directly` can test together with two Ints, at no extra cost.
type Flag = Int where 0 <= it <= 1

// Quantizes one stream for one output.
pub type Quantizer {
  pub readonly tuning: Tuning,
  // How far past a boundary the voltage may go before the note changes. Set it at any time.
  pub dead_band: DeadBand,
  // How many samples a new note waits for the voltage to arrive. Set it at any time.
  pub settling_time: SettlingTime,
  // How many steps of the scale the heard note is above the chosen one, as far as the output's
  // range goes. Set it at any time.
  pub shift: Shift,
  hold: Hold,
  timing: Timing,
  // This is set if the last sample had a shift, or if a tuning since then has had notes that aren't
  // playable. The next block then takes the last pass.
  heard_may_differ: Flag,
  // The pitch last heard, while that flag is set. Otherwise it's the chosen one, which `hold` has.
  saved_heard_pitch: i32,
}
  claim @hold.belongs_to(@tuning) and @timing.belongs_to(@tuning)
  claim @heard_may_differ == 1 or @tuning.is_all_playable()

pub fn Quantizer.new(
  take tuning: Tuning,
  dead_band: DeadBand,
  settling_time: SettlingTime = 0,
  shift: Shift = 0,
) -> Quantizer {
  claim identical(result.tuning, tuning) and result.dead_band == dead_band
  claim result.settling_time == settling_time and result.heard_pitch() is none
  claim result.shift == shift
    and result.hears_as_chosen() == (shift == 0 and tuning.is_all_playable())
  claim result.state() == State { chosen: none, last_read: 0, is_clock_high: false, wait: :idle }

  Quantizer {
    heard_may_differ: Int(not tuning.is_all_playable()),
    tuning,
    dead_band,
    settling_time,
    shift,
    hold: Hold.silence(),
    timing: Timing.at_rest(0),
    saved_heard_pitch: no_pitch,
  }
}

// Changes the scale or the calibration from the next sample on. If the new tuning's nearest note to
// the pitch last chosen is at most 2 microvolts from it, it's the same note, and is still held.
// Otherwise the next sample chooses a new note, without waiting. Any wait is kept, and so is the
// shift, which then counts the new scale's steps.
//
// Returns the previous tuning, so that an audio callback needn't free it. Move the new one in, as
// `spare.take()` does. One that the caller still has is copied on the way, which allocates.
pub fn Quantizer.retune(edit self, take tuning: Tuning) -> Tuning {
  claim never allocates
  claim never frees
  claim never panics
  claim terminates
  claim identical(@tuning, tuning) and identical(result, old @tuning)
  claim @heard_pitch() == (old self).heard_pitch() and @dead_band == old @dead_band
  claim @shift == old @shift
  claim @hears_as_chosen() == ((old self).hears_as_chosen() and tuning.is_all_playable())
  claim @state() == (old self).state() and @settling_time == old @settling_time

  @saved_heard_pitch = @read_heard_pitch()
  if not tuning.is_all_playable() { @heard_may_differ = 1 }
  @hold.mark_out_of_date()
  @timing.retune(tuning)
  replace(edit @tuning, tuning)
}

// Takes the stream's next samples, in microvolts. For each, it writes the note, the code for the
// output and whether the note has just changed. The stream's first note counts as a change.
//
// A new note is chosen once the voltage has stayed on it for the settling time. The shift then says
// which note is heard.
pub inline fn Quantizer.process(
  edit self,
  samples: [i32],
  edit notes: [Note],
  edit codes: [Code],
  edit triggers: [Bool],
) {
  require notes.size == samples.size, codes.size == samples.size, triggers.size == samples.size

  spec earlier = old Outputs { notes, codes, triggers }

  claim never allocates
  claim never frees
  claim never panics
  claim terminates

  // The claim after this one covers every block. This one stays because it's public, so a caller's
  // own proofs can use it, and because it holds the simplest case to rules.stet alone.
  claim if @settling_time == 0 and (old self).hears_as_chosen() {
    @has_chosen_at_once((old self).chosen_pitch(), samples, notes, codes, triggers)
  } by {
    if (old self).is_ready() {
      @chooses_on(old self, samples, earlier, Outputs { notes, codes, triggers })
    }
  }

  claim @has_followed((old self).run(samples, none), Outputs { notes, codes, triggers }) by {
    if (old self).hears_as_chosen() {
      if @settling_time == 0 {
        @follows_at_once(old self, samples, Outputs { notes, codes, triggers })
      }

      @follows_as_chosen((old self).run(samples, none), Outputs { notes, codes, triggers })
    }
  }

  claim if (old self).hears_as_chosen() { @hears_as_chosen() }
  claim @has_settings_of(old self)

  // This is copied into the caller, so it has only the steps that most short blocks need.
  var at: Size = 0
  if @hold.is_up_to_date(@dead_band) and @plays_directly() {
    if samples.size < half_row {
      // Both ways do the same, but the first is compiled without a loop.
      if samples.size == 1 {
        @timing.read_at_once(samples)
        return @choose_singly(0, samples, edit notes, edit codes, edit triggers)
      }

      @timing.read_at_once(samples)
      return @choose_singly(0, samples, edit notes, edit codes, edit triggers)
    }

    @timing.read_at_once(samples)
    at = @hold.sustain(samples, edit notes, edit codes, edit triggers)
    if at == samples.size { return }
    if at + row_size <= samples.size {
      at = @choose_row(at, samples, edit notes, edit codes, edit triggers)
    }
  }

  if at == samples.size { return }
  if @needs_last_pass() {
    return @process_with_last_pass(samples, edit notes, edit codes, edit triggers)
  }

  if @settling_time > 0 {
    return @choose_settling(samples, edit notes, edit codes, edit triggers)
  }

  @timing.read_at_once(samples)
  @choose_from(at, samples, edit notes, edit codes, edit triggers)
}

// Takes the stream's next samples as `process` does, with a high or low clock beside each. Unless
// the tuning loses it, the chosen note only changes at a sample that's read, which is the one that
// comes the settling time after a tick. A tick is a high after a low, and is ignored while an
// earlier one is waiting. The stream's first sample is read too.
pub simd fn Quantizer.process_clocked(
  edit self,
  samples: [i32],
  clock: [Bool],
  edit notes: [Note],
  edit codes: [Code],
  edit triggers: [Bool],
) {
  require notes.size == samples.size, codes.size == samples.size, triggers.size == samples.size
  require clock.size == samples.size

  spec run = (old self).run(samples, clock)

  claim never allocates
  claim never frees
  claim never panics
  claim terminates
  claim @has_followed(run, Outputs { notes, codes, triggers })
  claim if (old self).hears_as_chosen() { @hears_as_chosen() }
  claim @has_settings_of(old self)

  heard_before = @read_heard_pitch()
  @choose_clocked(samples, clock, edit notes, edit codes, edit triggers)

  spec chosen = Outputs { notes, codes, triggers }
  spec chooser = self
  if @needs_last_pass() and samples.size > 0 {
    @run_last_pass(heard_before, edit notes, edit codes, edit triggers)
    spec heard = Outputs { notes, codes, triggers }
    proof chooser.follows_after_last_pass(run, chosen, heard_before, heard)
  } else {
    proof if @hears_as_chosen() { @follows_as_chosen(run, chosen) }
  }
}

// Says that there's no settling time, and no need for the last pass. Testing the three fields one
// by one would make a steady sample in a block of 1 take about a fifth longer.
inline fn Quantizer.plays_directly(self) -> Bool {
  claim result == (@settling_time == 0 and @hears_as_chosen())

  (@settling_time | @shift | @heard_may_differ) == 0
}

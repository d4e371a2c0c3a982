// Snaps streams of pitch voltages to any musical scale, and corrects them for each output's
// measured errors.

pub module

// The only `panic` is in `Scale.from_cents`, which an audio callback doesn't call.
must only panic explicitly

part waiting, proofs/quantizer

import cpu/simd
import cpu/simd512

import ./calibration
import ./chatter
import ./hold { Hold, Outputs, prefetch_distance }
import ./rows
import ./rules { follows, is_nearest, is_same_note, plays, shifted_note, sounds_the_same }
import ./scale
import ./shift as shifting
import ./timing { Timing }
import ./timing_rules { Run, Settings, State, is_the_nearest_note, nearest_note }
import ./tuning
import ./voltage

pub type Calibration = calibration.Calibration
pub type CalibrationError = calibration.CalibrationError
pub type Code = calibration.Code
pub type DeadBand = chatter.DeadBand
pub type InputSpan = voltage.InputSpan
pub type Microvolts = voltage.Microvolts
pub type NoNoteInRange = tuning.NoNoteInRange
pub type Note = scale.Note
pub type Reading = calibration.Reading
pub type Scale = scale.Scale
pub type ScaleError = scale.ScaleError
pub type SettlingTime = timing.SettlingTime
pub type Shift = shifting.Shift
pub type Tuning = tuning.Tuning

const fewest_lanes = 8

// A Bool that `plays_directly` can test together with two Ints, at no extra cost.
type Flag = Int where 0 <= it <= 1

// Quantizes one stream for one output.
pub type Quantizer {
  pub readonly tuning: Tuning,
  // How far past a boundary the voltage may go before the note changes. Set it at any time.
  pub dead_band: DeadBand,
  // How many samples a new note waits for the voltage to arrive. Set it at any time.
  pub settling_time: SettlingTime,
  // How many steps of the scale the notes play above those that the voltage chooses, as far as the
  // output's range goes. Set it at any time.
  pub shift: Shift,
  hold: Hold,
  timing: Timing,
  // This is set if the last sample had a shift, or if a tuning since then has had notes that aren't
  // playable. The next block then takes the last pass, and `heard_pitch` is the pitch last played.
  needs_last_pass: Flag,
  heard_pitch: i32,
}
  claim @hold.belongs_to(@tuning) and @timing.belongs_to(@tuning)
  claim @needs_last_pass == 1 or @tuning.is_all_playable()

// For claims: the pitch that the voltage last chose, or none before the stream's first sample.
pub spec fn Quantizer.chosen_pitch(self) -> Int? { @hold.chosen_pitch() }

// For claims: the pitch last played, or none before the stream's first sample.
pub spec fn Quantizer.last_pitch(self) -> Int? {
  if @needs_last_pass == 0 { return @chosen_pitch() }
  if @heard_pitch == i32.min_value() { none } else { @heard_pitch }
}

// For claims: says that there's no shift and that every note is playable, as has been so since the
// last sample was played. Then each note is heard as it's chosen.
pub spec fn Quantizer.is_unshifted(self) -> Bool { @shift == 0 and @needs_last_pass == 0 }

// For claims: all that the stream remembers for choosing its notes, and how it's set to do so.
internal spec fn Quantizer.state(self) -> State { @timing.state(@chosen_pitch()) }

internal spec fn Quantizer.settings(self) -> Settings {
  Settings { pitches: @tuning.pitches, dead_band: @dead_band, settling_time: @settling_time }
}

internal spec fn Quantizer.has_settings_of(self, other: Quantizer) -> Bool {
  identical(@tuning, other.tuning)
    and @dead_band == other.dead_band
    and @settling_time == other.settling_time
    and @shift == other.shift
}

// For claims: these samples as the stream's next. timing_rules.stet says what they should play.
internal spec fn Quantizer.run(self, samples: [i32], clock: [Bool]?) -> Run {
  Run {
    settings: @settings(),
    playable: @tuning.playable(),
    start: @state(),
    samples,
    clock,
    shift: @shift,
    played: @last_pitch(),
  }
}

// For claims: says that the outputs are right for a run, and that the stream has got to its end.
internal spec fn Quantizer.has_followed(self, run: Run, outputs: Outputs) -> Bool {
  outputs.have_size(run.samples.size)
    and @state() == run.state(run.samples.size)
    and @last_pitch() == run.sounding(run.samples.size)
    and every k in 0..run.samples.size {
      run.gives(k, outputs.notes[k] - @tuning.lowest_note, outputs.triggers[k])
        and @tuning.codes.get(outputs.notes[k] - @tuning.lowest_note) == outputs.codes[k]
    }
}

// For claims: says that the outputs have the notes that a run's first `end` samples choose, and
// that the stream has got that far.
spec fn Quantizer.has_chosen(self, run: Run, outputs: Outputs, end: Int) -> Bool {
  outputs.have_size(run.samples.size)
    and 0 <= end <= run.samples.size
    and @state() == run.state(end)
    and every k in 0..end {
      run.chooses(k, outputs.notes[k] - @tuning.lowest_note, outputs.triggers[k])
        and @tuning.codes.get(outputs.notes[k] - @tuning.lowest_note) == outputs.codes[k]
    }
}

// For claims: says that these outputs are right for a block that has no settling time, clock or
// shift, and that its last note is remembered. `played` is the pitch before the block. The rule for
// each sample is in rules.stet.
pub spec fn Quantizer.has_played(
  self,
  played: Int?,
  samples: [i32],
  notes: [Note],
  codes: [Code],
  triggers: [Bool],
) -> Bool {
  require notes.size == samples.size, codes.size == samples.size, triggers.size == samples.size

  @chosen_pitch() == @pitch_before(played, notes, samples.size) and every k, sample in samples {
    plays(
      @tuning.pitches,
      @dead_band,
      @pitch_before(played, notes, k),
      sample,
      notes[k] - @tuning.lowest_note,
      triggers[k],
    ) and @tuning.codes.get(notes[k] - @tuning.lowest_note) == codes[k]
  }
}

pub spec fn Quantizer.pitch_before(self, played: Int?, notes: [Note], k: Int) -> Int? {
  require 0 <= k <= notes.size

  if k == 0 { return played }
  index = notes[k - 1] - @tuning.lowest_note
  if 0 <= index < @tuning.pitches.size { @tuning.pitches[index] } else { none }
}

pub fn Quantizer.new(
  take tuning: Tuning,
  dead_band: DeadBand,
  settling_time: SettlingTime = 0,
  shift: Shift = 0,
) -> Quantizer {
  claim identical(result.tuning, tuning) and result.dead_band == dead_band
  claim result.settling_time == settling_time and result.last_pitch() is none
  claim result.shift == shift and result.is_unshifted() == (shift == 0 and tuning.is_all_playable())
  claim result.state() == State { chosen: none, last_read: 0, is_clock_high: false, wait: :idle }

  Quantizer {
    needs_last_pass: Int(not tuning.is_all_playable()),
    tuning,
    dead_band,
    settling_time,
    shift,
    hold: Hold.silence(),
    timing: Timing.at_rest(0),
    heard_pitch: i32.min_value(),
  }
}

// Changes the scale or the calibration from the next sample on. If the new tuning's nearest note to
// the pitch last chosen is at most 2 microvolts from it, it's the same note, and is still held.
// Otherwise the next sample chooses a new note, without waiting. Any wait is kept, and so is the
// shift, which then counts the new scale's steps.
//
// Returns the previous tuning, so that an audio callback needn't free it. Move the new one in, as
// `spare.take()` does. One that the caller still has is copied on the way, which allocates.
pub fn Quantizer.retune(edit self, take tuning: Tuning) -> Tuning {
  claim never allocates
  claim never frees
  claim never panics
  claim terminates
  claim identical(@tuning, tuning) and identical(result, old @tuning)
  claim @last_pitch() == (old self).last_pitch() and @dead_band == old @dead_band
  claim @shift == old @shift
  claim @is_unshifted() == ((old self).is_unshifted() and tuning.is_all_playable())
  claim @state() == (old self).state() and @settling_time == old @settling_time

  @heard_pitch = @sounding_pitch()
  if not tuning.is_all_playable() { @needs_last_pass = 1 }
  @hold.mark_out_of_date()
  @timing.retune(tuning)
  replace(edit @tuning, tuning)
}

// Takes the stream's next samples, in microvolts. For each, it writes the note, the code for the
// output and whether the note has just changed. The stream's first note counts as a change.
//
// A new note is chosen once the voltage has stayed on it for the settling time. The shift then says
// which note plays.
pub inline fn Quantizer.process(
  edit self,
  samples: [i32],
  edit notes: [Note],
  edit codes: [Code],
  edit triggers: [Bool],
) {
  require notes.size == samples.size, codes.size == samples.size, triggers.size == samples.size

  spec earlier = old Outputs { notes, codes, triggers }

  claim never allocates
  claim never frees
  claim never panics
  claim terminates
  claim if @settling_time == 0 and (old self).is_unshifted() {
    @has_played((old self).last_pitch(), samples, notes, codes, triggers)
  } by {
    if (old self).is_ready() {
      @plays_on(old self, samples, earlier, Outputs { notes, codes, triggers })
    }
  }

  claim @has_followed((old self).run(samples, none), Outputs { notes, codes, triggers }) by {
    if (old self).is_unshifted() {
      if @settling_time == 0 {
        @follows_at_once(old self, samples, Outputs { notes, codes, triggers })
      }

      @follows_unshifted((old self).run(samples, none), Outputs { notes, codes, triggers })
    }
  }

  claim if (old self).is_unshifted() { @is_unshifted() }
  claim @has_settings_of(old self)

  // This is copied into the caller, so it has only the steps that most short blocks need.
  var at: Size = 0
  if @hold.is_up_to_date(@dead_band) and @plays_directly() {
    if samples.size < fewest_lanes {
      // Both ways do the same, but the first is compiled without a loop.
      if samples.size == 1 {
        @timing.read_at_once(samples)
        return @play_singly(0, samples, edit notes, edit codes, edit triggers)
      }

      @timing.read_at_once(samples)
      return @play_singly(0, samples, edit notes, edit codes, edit triggers)
    }

    @timing.read_at_once(samples)
    at = @hold.sustain(samples, edit notes, edit codes, edit triggers)
    if at == samples.size { return }
    if at + 16 <= samples.size {
      at = @play_row(at, samples, edit notes, edit codes, edit triggers)
    }
  }

  if at == samples.size { return }
  if @is_shifted() {
    return @play_shifted(samples, edit notes, edit codes, edit triggers)
  }

  if @settling_time > 0 {
    return @play_settling(samples, edit notes, edit codes, edit triggers)
  }

  @timing.read_at_once(samples)
  @play_from(at, samples, edit notes, edit codes, edit triggers)
}

// Takes the stream's next samples as `process` does, with a high or low clock beside each. Unless
// the tuning loses it, the chosen note only changes at a sample that's read, which is the one that
// comes the settling time after a tick. A tick is a high after a low, and is ignored while an
// earlier one is waiting. The stream's first sample is read too.
pub simd fn Quantizer.process_clocked(
  edit self,
  samples: [i32],
  clock: [Bool],
  edit notes: [Note],
  edit codes: [Code],
  edit triggers: [Bool],
) {
  require notes.size == samples.size, codes.size == samples.size, triggers.size == samples.size
  require clock.size == samples.size

  spec run = (old self).run(samples, clock)

  claim never allocates
  claim never frees
  claim never panics
  claim terminates
  claim @has_followed(run, Outputs { notes, codes, triggers })
  claim if (old self).is_unshifted() { @is_unshifted() }
  claim @has_settings_of(old self)

  played = @sounding_pitch()
  @choose_clocked(samples, clock, edit notes, edit codes, edit triggers)

  spec chosen = Outputs { notes, codes, triggers }
  spec chooser = self
  if @is_shifted() and samples.size > 0 {
    @apply_shift(played, edit notes, edit codes, edit triggers)
    proof chooser.follows_shifted(run, chosen, played, Outputs { notes, codes, triggers })
  } else {
    proof if @is_unshifted() { @follows_unshifted(run, chosen) }
  }
}

// Says that the chosen notes and their triggers may not be the ones to play.
inline fn Quantizer.is_shifted(self) -> Bool {
  claim result == not @is_unshifted()

  (@shift | @needs_last_pass) != 0
}

// Says that there's no settling time, and that the stream isn't shifted. Testing the three fields
// one by one would make a steady sample in a block of 1 take about a fifth longer.
inline fn Quantizer.plays_directly(self) -> Bool {
  claim result == (@settling_time == 0 and @is_unshifted())

  (@settling_time | @shift | @needs_last_pass) == 0
}

// Before a stream's first sample, this is too low for any tuning to have.
inline fn Quantizer.sounding_pitch(self) -> i32 {
  if @needs_last_pass == 0 { @hold.pitch } else { @heard_pitch }
}

// Plays a shifted block that has no clock. This is `simd` so that it isn't inlined into the caller
// of `process`.
simd fn Quantizer.play_shifted(
  edit self,
  samples: [i32],
  edit notes: [Note],
  edit codes: [Code],
  edit triggers: [Bool],
) {
  require notes.size == samples.size, codes.size == samples.size, triggers.size == samples.size
  require samples.size > 0

  spec run = (old self).run(samples, none)

  claim never panics
  claim @has_followed(run, Outputs { notes, codes, triggers })
  claim @has_settings_of(old self)

  played = @sounding_pitch()
  if @settling_time > 0 {
    @play_settling(samples, edit notes, edit codes, edit triggers)
  } else {
    @timing.read_at_once(samples)
    spec ready = self
    @play_from(0, samples, edit notes, edit codes, edit triggers)
    spec now = Outputs { notes, codes, triggers }
    proof if ready.is_ready() {
      @plays_on(ready, samples, old Outputs { notes, codes, triggers }, now)
    }

    proof @follows_at_once(old self, samples, now)
  }

  spec chosen = Outputs { notes, codes, triggers }
  spec chooser = self
  @apply_shift(played, edit notes, edit codes, edit triggers)
  proof chooser.follows_shifted(run, chosen, played, Outputs { notes, codes, triggers })
}

// Takes a block's chosen notes and the pitch played before them, and writes what plays.
inline fn Quantizer.apply_shift(
  edit self,
  played: i32,
  edit notes: [Note],
  edit codes: [Code],
  edit triggers: [Bool],
) {
  require notes.size > 0, codes.size == notes.size, triggers.size == notes.size
  proved require every note in notes { 0 <= note - @tuning.lowest_note < @tuning.pitches.size }

  @heard_pitch = shifting.apply(@tuning, @shift, played, edit notes, edit codes, edit triggers)
  @needs_last_pass = Int(@shift != 0 or not @tuning.is_all_playable())
}

// Writes what a block that has a clock would play if the stream had never been shifted.
inline fn Quantizer.choose_clocked(
  edit self,
  samples: [i32],
  clock: [Bool],
  edit notes: [Note],
  edit codes: [Code],
  edit triggers: [Bool],
) {
  require notes.size == samples.size, codes.size == samples.size, triggers.size == samples.size
  require clock.size == samples.size

  spec run = (old self).run(samples, clock)

  claim never panics
  claim @has_chosen(run, Outputs { notes, codes, triggers }, samples.size)
  claim @has_settings_of(old self)

  var at: Size = 0
  while at < samples.size {
    // Every sample so far has been played by the rules, whether its row was skipped or not.
    invariant @has_chosen(run, Outputs { notes, codes, triggers }, at)
    decreases samples.size - at

    end = min(at + 16, samples.size)
    if end == at + 16
        and @hold.is_up_to_date(@dead_band)
        and @timing.skip_row(@settling_time, clock, at) {
      proof run.skips(@hold.index, at, end)
      @hold.fill<16>(at, edit notes, edit codes, edit triggers)
    } else {
      for k in at..end {
        invariant @has_chosen(run, Outputs { notes, codes, triggers }, k)
          and @has_settings_of(old self)

        triggers[k] = @step_clocked(samples[k], clock[k])
        notes[k] = @hold.note
        codes[k] = @hold.code
      }
    }

    at = end
  }
}

// Plays the rest of a block that has no settling time and no clock.
simd fn Quantizer.play_from(
  edit self,
  start: Size,
  samples: [i32],
  edit notes: [Note],
  edit codes: [Code],
  edit triggers: [Bool],
) {
  require notes.size == samples.size, codes.size == samples.size, triggers.size == samples.size
  require start < samples.size

  spec earlier = old Outputs { notes, codes, triggers }

  claim never panics
  claim if (old self).is_ready() {
    @has_advanced(
      old self,
      samples,
      earlier,
      Outputs { notes, codes, triggers },
      start,
      samples.size,
    )
  }

  claim if start == 0 and not (old self).is_ready() {
    @has_played((old self).chosen_pitch(), samples, notes, codes, triggers)
  }

  var starts_new_note = false
  if not @hold.is_up_to_date(@dead_band) {
    same_note = @tuning.find(@hold.pitch)
    @hold = Hold(@tuning, same_note else @tuning.nearest(samples[start]), @dead_band)
    starts_new_note = same_note is none
  }

  spec ready = self
  var at = start
  loop {
    invariant @has_advanced(ready, samples, earlier, Outputs { notes, codes, triggers }, start, at)
    decreases samples.size - at

    at = @hold.sustain_from(at, samples, edit notes, edit codes, edit triggers)
    if at + 16 > samples.size { break }
    at = @play_row(at, samples, edit notes, edit codes, edit triggers)
  }

  if at + fewest_lanes <= samples.size {
    row = rows.load<fewest_lanes>(samples, at)
    if @hold.window.has_all(row, row) {
      @hold.fill<fewest_lanes>(at, edit notes, edit codes, edit triggers)
      at += fewest_lanes
    } else {
      at = @play_row(at, samples, edit notes, edit codes, edit triggers)
    }
  }

  @play_singly(at, samples, edit notes, edit codes, edit triggers)
  spec later = Outputs { notes, codes, triggers }
  prove @has_advanced(ready, samples, earlier, later, start, samples.size)
  if starts_new_note { triggers[start] = true }
  proof if start == 0 and not (old self).is_ready() {
    @plays_afresh(ready, (old self).chosen_pitch(), samples, earlier, later, starts_new_note)
  }
}

// Plays the last few samples of a block, which wouldn't fill a row.
inline fn Quantizer.play_singly(
  edit self,
  start: Size,
  samples: [i32],
  edit notes: [Note],
  edit codes: [Code],
  edit triggers: [Bool],
) {
  require notes.size == samples.size, codes.size == samples.size, triggers.size == samples.size
  proved require @is_ready(), start <= samples.size

  spec earlier = old Outputs { notes, codes, triggers }

  claim never panics
  claim @has_advanced(
    old self,
    samples,
    earlier,
    Outputs { notes, codes, triggers },
    start,
    samples.size,
  )

  for at in start..samples.size {
    triggers[at] = not @hold.window.has(samples[at])
    if triggers[at] { @move_to(samples[at]) }
    notes[at] = @hold.note
    codes[at] = @hold.code
  }
}

// This is `simd` so that it isn't inlined into the caller of `process`, where it would make a
// steady sample in a block of 1 take over twice as long.
simd fn Quantizer.move_to(edit self, sample: i32) {
  claim never panics
  claim @is_ready() and is_nearest(@tuning.pitches, @hold.index, sample)
  claim @hold.index == nearest_note(@tuning.pitches, sample)

  @hold = Hold(@tuning, @tuning.nearest(sample), @dead_band)
}

// Runs both passes over the next 32, 16 or 8 samples, and returns where they end.
simd fn Quantizer.play_row(
  edit self,
  at: Size,
  samples: [i32],
  edit notes: [Note],
  edit codes: [Code],
  edit triggers: [Bool],
) -> Size {
  require notes.size == samples.size, codes.size == samples.size, triggers.size == samples.size
  require at + fewest_lanes <= samples.size
  proved require @is_ready()

  spec earlier = old Outputs { notes, codes, triggers }

  claim never panics
  claim at < result <= samples.size
  claim @has_advanced(old self, samples, earlier, Outputs { notes, codes, triggers }, at, result)

  simd.enable_gathers()
  simd512.enable()

  // Both calls do the same. But after this test, the second is compiled without the searches that
  // an uneven scale or a wide dead band needs, and has few registers to save.
  cells = @tuning.fold.cells
  if cells.layout is not :equal(_) or @dead_band > cells.widest_band {
    return @play_any_row(at, samples, edit notes, edit codes, edit triggers)
  }

  @play_widest_row(at, samples, edit notes, edit codes, edit triggers)
}

simd fn Quantizer.play_any_row(
  edit self,
  at: Size,
  samples: [i32],
  edit notes: [Note],
  edit codes: [Code],
  edit triggers: [Bool],
) -> Size {
  require notes.size == samples.size, codes.size == samples.size, triggers.size == samples.size
  require at + fewest_lanes <= samples.size
  proved require @is_ready()

  spec earlier = old Outputs { notes, codes, triggers }

  claim never panics
  claim at < result <= samples.size
  claim @has_advanced(old self, samples, earlier, Outputs { notes, codes, triggers }, at, result)

  simd.enable_gathers()
  simd512.enable()
  @play_widest_row(at, samples, edit notes, edit codes, edit triggers)
}

inline fn Quantizer.play_widest_row(
  edit self,
  at: Size,
  samples: [i32],
  edit notes: [Note],
  edit codes: [Code],
  edit triggers: [Bool],
) -> Size {
  require notes.size == samples.size, codes.size == samples.size, triggers.size == samples.size
  require at + fewest_lanes <= samples.size
  proved require @is_ready()

  spec earlier = old Outputs { notes, codes, triggers }

  claim never panics
  claim at < result <= samples.size
  claim @has_advanced(old self, samples, earlier, Outputs { notes, codes, triggers }, at, result)

  if at + 32 <= samples.size {
    @play_lanes<32>(at, samples, edit notes, edit codes, edit triggers)
  } else if at + 16 <= samples.size {
    @play_lanes<16>(at, samples, edit notes, edit codes, edit triggers)
  } else {
    @play_lanes<fewest_lanes>(at, samples, edit notes, edit codes, edit triggers)
  }
}

inline fn Quantizer.play_lanes<lanes>(
  edit self,
  at: Size,
  samples: [i32],
  edit notes: [Note],
  edit codes: [Code],
  edit triggers: [Bool],
) -> Size {
  require notes.size == samples.size, codes.size == samples.size, triggers.size == samples.size
  require at + lanes <= samples.size
  proved require @is_ready(), lanes <= 32, lanes % 8 == 0

  spec earlier = old Outputs { notes, codes, triggers }

  claim never panics
  claim result == at + lanes
  claim @has_advanced(old self, samples, earlier, Outputs { notes, codes, triggers }, at, result)

  for k in 0..lanes / 16 { samples.prefetch(at + 16 * k + prefetch_distance) }
  (row, held) = (rows.load<lanes>(samples, at), @hold.index)
  chosen = chatter.suppress(@tuning, @dead_band, held, row, @tuning.fold.place(row))
  corrected = rows.gather(@tuning.codes, chosen)
  previous = rows.shift_in(held, chosen)

  // This sum is the number of one of the tuning's notes, so it doesn't wrap.
  var numbers = [i32(0); lanes]
  for k in 0..lanes { numbers[k] = @tuning.lowest_note +% chosen[k] }

  rows.store(edit notes, at, numbers)
  rows.store(edit codes, at, corrected)
  for k in 0..lanes { triggers[at + k] = chosen[k] != previous[k] }
  @hold = Hold(@tuning, chosen[lanes - 1], @dead_band)
  at + lanes
}

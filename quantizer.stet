// Snaps streams of pitch voltages to any musical scale, and corrects them for each output's
// measured errors.

pub module

import hint
import cpu/simd
import cpu/simd512

import ./calibration
import ./chatter
import ./hold { Hold, prefetch_distance }
import ./rows
import ./scale
import ./tuning
import ./voltage

pub type Calibration = calibration.Calibration
pub type CalibrationError = calibration.CalibrationError
pub type Code = calibration.Code
pub type DeadBand = chatter.DeadBand
pub type Microvolts = voltage.Microvolts
pub type NoNoteInRange = tuning.NoNoteInRange
pub type Note = scale.Note
pub type Reading = calibration.Reading
pub type Scale = scale.Scale
pub type ScaleError = scale.ScaleError
pub type Tuning = tuning.Tuning

const fewest_lanes = 8

// Quantizes one stream for one output.
pub type Quantizer {
  pub readonly tuning: Tuning,
  // How far past a boundary the voltage may go before the note changes. Set it at any time.
  pub dead_band: DeadBand,
  hold: Hold,
}
  claim @hold.belongs_to(@tuning)

spec fn Quantizer.is_ready(self) -> Bool { @hold.is_up_to_date(@dead_band) }

pub fn Quantizer.new(take tuning: Tuning, dead_band: DeadBand) -> Quantizer {
  Quantizer { tuning, dead_band, hold: Hold.silence() }
}

// Changes the scale or the calibration from the next sample on. If the new tuning's nearest note to
// the pitch last played is at most 2 microvolts from it, it's the same note, and is still held.
// Otherwise the next sample starts a new note.
//
// Returns the previous tuning, so that an audio callback needn't free it.
pub fn Quantizer.retune(edit self, take tuning: Tuning) -> Tuning {
  claim never allocates
  claim never frees
  claim terminates

  @hold.mark_out_of_date()
  replace(edit @tuning, tuning)
}

// Takes the stream's next samples, in microvolts. For each, it writes the note, the code for the
// output and whether the note has just changed. The stream's first note counts as a change.
pub inline fn Quantizer.process(
  edit self,
  samples: [i32],
  edit notes: [Note],
  edit codes: [Code],
  edit triggers: [Bool],
) {
  require notes.size == samples.size, codes.size == samples.size, triggers.size == samples.size

  claim never allocates
  claim never frees
  claim terminates

  // This is copied into the caller, so it has only the steps that most short blocks need.
  var at: Size = 0
  if @hold.is_up_to_date(@dead_band) {
    if samples.size < fewest_lanes {
      return @play_singly(0, samples, edit notes, edit codes, edit triggers)
    }

    at = @hold.sustain(samples, edit notes, edit codes, edit triggers)
    if at == samples.size { return }
    if at + 16 <= samples.size {
      at = @play_row(at, samples, edit notes, edit codes, edit triggers)
    }
  }

  if at < samples.size {
    @play_from(at, samples, edit notes, edit codes, edit triggers)
  }
}

// Plays the rest of a block.
simd fn Quantizer.play_from(
  edit self,
  start: Size,
  samples: [i32],
  edit notes: [Note],
  edit codes: [Code],
  edit triggers: [Bool],
) {
  require notes.size == samples.size, codes.size == samples.size, triggers.size == samples.size
  require start < samples.size

  var starts_new_note = false
  if not @hold.is_up_to_date(@dead_band) {
    same_note = @tuning.find(@hold.pitch)
    @hold = Hold(@tuning, same_note else @tuning.nearest(samples[start]), @dead_band)
    starts_new_note = same_note is none
  }

  var at = start
  loop {
    invariant @is_ready() and at <= samples.size
    decreases samples.size - at

    at = @hold.sustain_from(at, samples, edit notes, edit codes, edit triggers)
    if at + 16 > samples.size { break }
    at = @play_row(at, samples, edit notes, edit codes, edit triggers)
  }

  if at + fewest_lanes <= samples.size {
    row = rows.load<fewest_lanes>(samples, at)
    if @hold.window.has_all(row, row) {
      @hold.fill<fewest_lanes>(at, edit notes, edit codes, edit triggers)
      at += fewest_lanes
    } else {
      at = @play_row(at, samples, edit notes, edit codes, edit triggers)
    }
  }

  @play_singly(at, samples, edit notes, edit codes, edit triggers)
  if starts_new_note { triggers[start] = true }
}

// Plays the last few samples of a block, which wouldn't fill a row.
inline fn Quantizer.play_singly(
  edit self,
  start: Size,
  samples: [i32],
  edit notes: [Note],
  edit codes: [Code],
  edit triggers: [Bool],
) {
  require notes.size == samples.size, codes.size == samples.size, triggers.size == samples.size

  for at in start..samples.size {
    triggers[at] = not @hold.window.has(samples[at])
    if triggers[at] { @move_to(samples[at]) }
    notes[at] = @hold.note
    codes[at] = @hold.code
  }
}

// Inlined, this would make a steady sample in a block of 1 take about three times as long.
fn Quantizer.move_to(edit self, sample: i32) {
  hint.no_inline()
  @hold = Hold(@tuning, @tuning.nearest(sample), @dead_band)
}

// Runs both passes over the next 32, 16 or 8 samples, and returns where they end.
simd fn Quantizer.play_row(
  edit self,
  at: Size,
  samples: [i32],
  edit notes: [Note],
  edit codes: [Code],
  edit triggers: [Bool],
) -> Size {
  require notes.size == samples.size, codes.size == samples.size, triggers.size == samples.size
  require at + fewest_lanes <= samples.size
  proved require @is_ready()

  claim at < result <= samples.size
  claim @is_ready()

  simd.enable_gathers()
  simd512.enable()

  // Both calls do the same. But after this test, the second is compiled without the searches that
  // an uneven scale or a wide dead band needs, and has few registers to save.
  cells = @tuning.fold.cells
  if cells.layout is not :equal(_) or @dead_band > cells.widest_band {
    return @play_any_row(at, samples, edit notes, edit codes, edit triggers)
  }

  @play_widest_row(at, samples, edit notes, edit codes, edit triggers)
}

simd fn Quantizer.play_any_row(
  edit self,
  at: Size,
  samples: [i32],
  edit notes: [Note],
  edit codes: [Code],
  edit triggers: [Bool],
) -> Size {
  require notes.size == samples.size, codes.size == samples.size, triggers.size == samples.size
  require at + fewest_lanes <= samples.size
  proved require @is_ready()

  claim at < result <= samples.size
  claim @is_ready()

  simd.enable_gathers()
  simd512.enable()
  @play_widest_row(at, samples, edit notes, edit codes, edit triggers)
}

inline fn Quantizer.play_widest_row(
  edit self,
  at: Size,
  samples: [i32],
  edit notes: [Note],
  edit codes: [Code],
  edit triggers: [Bool],
) -> Size {
  require notes.size == samples.size, codes.size == samples.size, triggers.size == samples.size
  require at + fewest_lanes <= samples.size
  proved require @is_ready()

  claim at < result <= samples.size
  claim @is_ready()

  if at + 32 <= samples.size {
    @play_lanes<32>(at, samples, edit notes, edit codes, edit triggers)
  } else if at + 16 <= samples.size {
    @play_lanes<16>(at, samples, edit notes, edit codes, edit triggers)
  } else {
    @play_lanes<fewest_lanes>(at, samples, edit notes, edit codes, edit triggers)
  }
}

inline fn Quantizer.play_lanes<lanes>(
  edit self,
  at: Size,
  samples: [i32],
  edit notes: [Note],
  edit codes: [Code],
  edit triggers: [Bool],
) -> Size {
  require notes.size == samples.size, codes.size == samples.size, triggers.size == samples.size
  require at + lanes <= samples.size
  proved require @is_ready(), lanes <= 32

  claim result == at + lanes
  claim @is_ready()

  for k in 0..lanes / 16 { samples.prefetch(at + 16 * k + prefetch_distance) }
  (row, held) = (rows.load<lanes>(samples, at), @hold.index)
  chosen = chatter.suppress(@tuning, @dead_band, held, row, @tuning.fold.place(row))
  corrected = rows.gather(@tuning.codes, chosen)
  previous = rows.shift_in(held, chosen)

  // This sum is a playable note's number, so it doesn't wrap.
  var numbers = [i32(0); lanes]
  for k in 0..lanes { numbers[k] = @tuning.lowest_note +% chosen[k] }

  rows.store(edit notes, at, numbers)
  rows.store(edit codes, at, corrected)
  for k in 0..lanes { triggers[at + k] = chosen[k] != previous[k] }
  @hold = Hold(@tuning, chosen[lanes - 1], @dead_band)
  at + lanes
}

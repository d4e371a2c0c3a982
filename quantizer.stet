// Snaps streams of pitch voltages to any musical scale, and corrects them for each output's
// measured errors.

pub module

import cpu/simd

import ./calibration
import ./chatter { Window }
import ./rows
import ./scale
import ./tuning
import ./voltage

pub type Calibration = calibration.Calibration
pub type CalibrationError = calibration.CalibrationError
pub type Code = calibration.Code
pub type DeadBand = chatter.DeadBand
pub type Microvolts = voltage.Microvolts
pub type NoNoteInRange = tuning.NoNoteInRange
pub type Note = scale.Note
pub type Reading = calibration.Reading
pub type Scale = scale.Scale
pub type ScaleError = scale.ScaleError
pub type Tuning = tuning.Tuning

const fewest_lanes = 8

// Quantizes one stream for one output.
pub type Quantizer {
  pub readonly tuning: Tuning,
  // How far past a boundary the voltage may go before the note changes. Set it at any time.
  pub dead_band: DeadBand,
  // The pitch of the last sample's note.
  sounding: i32?,
  // That note's index in the tuning, unless `retune` has taken it away.
  held: u32?,
}

pub fn Quantizer.new(take tuning: Tuning, dead_band: DeadBand) -> Quantizer {
  Quantizer { tuning, dead_band, sounding: none, held: none }
}

// Changes the scale or the calibration from the next sample on. If the new tuning's nearest note to
// the pitch last played is at most 2 microvolts from it, it's the same note, and is still held.
// Otherwise the next sample starts a new note.
//
// Returns the previous tuning, so that an audio callback needn't free it.
pub fn Quantizer.retune(edit self, take tuning: Tuning) -> Tuning {
  claim never allocates
  claim never frees
  claim terminates

  if @sounding is some(pitch) { @held = tuning.find(pitch) }
  replace(edit @tuning, tuning)
}

// Takes the stream's next samples, in microvolts. For each, it writes the note, the code for the
// output and whether the note has just changed. The stream's first note counts as a change.
pub fn Quantizer.process(
  edit self,
  samples: [i32],
  edit notes: [Note],
  edit codes: [Code],
  edit triggers: [Bool],
) {
  require notes.size == samples.size, codes.size == samples.size, triggers.size == samples.size

  claim never allocates
  claim never frees
  claim terminates

  first = samples.first() else return
  var held = @held else @tuning.nearest(first)
  if samples.size >= fewest_lanes {
    @process_vectors(edit held, samples, edit notes, edit codes, edit triggers)
  }

  // These last few samples wouldn't fill a vector.
  for at in samples.size.round_down(fewest_lanes)..samples.size {
    triggers[at] = not Window.around(@tuning, held, @dead_band).has(samples[at])
    if triggers[at] { held = @tuning.nearest(samples[at]) }
    notes[at] = @tuning.lowest_note + i32(held)
    codes[at] = @tuning.codes[held]
  }

  if @held is none { triggers[0] = true }
  @held = held
  @sounding = @tuning.pitches[held]
}

// Processes the samples up to the last multiple of `fewest_lanes`.
simd fn Quantizer.process_vectors(
  self,
  edit held: u32,
  samples: [i32],
  edit notes: [Note],
  edit codes: [Code],
  edit triggers: [Bool],
) {
  require notes.size == samples.size, codes.size == samples.size, triggers.size == samples.size

  simd.enable_gathers()
  var at: Size = 0
  @process_blocks<32>(edit at, edit held, samples, edit notes, edit codes, edit triggers)
  @process_blocks<16>(edit at, edit held, samples, edit notes, edit codes, edit triggers)
  @process_blocks<fewest_lanes>(edit at, edit held, samples, edit notes, edit codes, edit triggers)
}

// Processes as many blocks of `lanes` samples as there are from `at` on.
inline fn Quantizer.process_blocks<lanes>(
  self,
  edit at: Size,
  edit held: u32,
  samples: [i32],
  edit notes: [Note],
  edit codes: [Code],
  edit triggers: [Bool],
) {
  require notes.size == samples.size, codes.size == samples.size, triggers.size == samples.size

  while at + lanes <= samples.size {
    block = rows.load<lanes>(samples, at)

    // A pitch voltage spends most of its time on one note, and then neither pass is needed.
    if Window.around(@tuning, held, @dead_band).has_all(block) {
      (note, code) = (@tuning.lowest_note + i32(held), @tuning.codes[held])
      for k in 0..lanes { notes[at + k] = note }
      for k in 0..lanes { codes[at + k] = code }
      for k in 0..lanes { triggers[at + k] = false }
    } else {
      chosen = chatter.suppress(@tuning, @dead_band, held, block, @tuning.fold.nearest(block))
      corrected = rows.gather(@tuning.codes, chosen)
      previous = rows.shift_in(held, chosen)

      // This sum is a playable note's number, so it doesn't wrap.
      for k in 0..lanes { notes[at + k] = @tuning.lowest_note +% i32.wrap(chosen[k]) }
      for k in 0..lanes { codes[at + k] = corrected[k] }
      for k in 0..lanes { triggers[at + k] = chosen[k] != previous[k] }
      held = chosen[lanes - 1]
    }

    at += lanes
  }
}

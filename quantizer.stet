// Snaps streams of pitch voltages to any musical scale, and corrects them for each output's
// measured errors.

pub module

import cpu/simd

import ./calibration
import ./chatter
import ./scale
import ./tuning
import ./voltage

pub type Calibration = calibration.Calibration
pub type CalibrationError = calibration.CalibrationError
pub type Code = calibration.Code
pub type DeadBand = chatter.DeadBand
pub type Microvolts = voltage.Microvolts
pub type NoNoteInRange = tuning.NoNoteInRange
pub type Note = scale.Note
pub type Reading = calibration.Reading
pub type Scale = scale.Scale
pub type ScaleError = scale.ScaleError
pub type Tuning = tuning.Tuning

// Quantizes one stream for one output.
pub type Quantizer {
  pub readonly tuning: Tuning,
  // How far past a boundary the voltage may go before the note changes. Set it at any time.
  pub dead_band: DeadBand,
  // The pitch of the last sample's note.
  sounding: i32?,
  // That pitch's index in the tuning, unless `retune` has taken it away.
  held: u32?,
}

pub fn Quantizer.new(take tuning: Tuning, dead_band: DeadBand) -> Quantizer {
  Quantizer { tuning, dead_band, sounding: none, held: none }
}

// Changes the scale or the calibration from the next sample on. If the new tuning has the pitch
// that's sounding, it's still held. Otherwise the next sample starts a new note.
//
// Returns the previous tuning, so that an audio callback needn't free it.
pub fn Quantizer.retune(edit self, take tuning: Tuning) -> Tuning {
  claim never allocates
  claim never frees
  claim terminates

  if @sounding is some(pitch) { @held = tuning.find(pitch) }
  replace(edit @tuning, tuning)
}

// Takes the stream's next samples, in microvolts. For each, it writes the note, the code for the
// output and whether the note has just changed. The stream's first note counts as a change.
pub simd fn Quantizer.process(
  edit self,
  samples: [i32],
  edit notes: [Note],
  edit codes: [Code],
  edit triggers: [Bool],
) {
  require notes.size == samples.size, codes.size == samples.size, triggers.size == samples.size

  claim never allocates
  claim never frees
  claim terminates

  simd.enable_gathers()
  first = samples.first() else return
  var at: Size = 0, held = @held else @tuning.nearest(first)

  // Each width takes what the one before it left over.
  @process_blocks<32>(edit at, edit held, samples, edit notes, edit codes, edit triggers)
  @process_blocks<8>(edit at, edit held, samples, edit notes, edit codes, edit triggers)
  @process_blocks<1>(edit at, edit held, samples, edit notes, edit codes, edit triggers)

  if @held is none { triggers[0] = true }
  @held = held
  @sounding = @tuning.pitches[held]
}

// Processes as many blocks of `lanes` samples as there are from `at` on.
inline fn Quantizer.process_blocks<lanes>(
  self,
  edit at: Size,
  edit held: u32,
  samples: [i32],
  edit notes: [Note],
  edit codes: [Code],
  edit triggers: [Bool],
) {
  require notes.size == samples.size, codes.size == samples.size, triggers.size == samples.size

  while at + lanes <= samples.size {
    var block = [i32(0); lanes]
    for k in 0..lanes { block[k] = samples[at + k] }

    nearest = @tuning.fold.nearest(block)
    (chosen, changes) = chatter.suppress(@tuning, @dead_band, held, block, nearest)

    var corrected = [i32(0); lanes]
    for k in 0..lanes { corrected[k] = @tuning.codes[chosen[k]] }
    for k in 0..lanes { notes[at + k] = @tuning.lowest_note +% i32.wrap(chosen[k]) }
    for k in 0..lanes { codes[at + k] = corrected[k] }
    for k in 0..lanes { triggers[at + k] = changes[k] }

    held = chosen[lanes - 1]
    at += lanes
  }
}

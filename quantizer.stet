// Snaps streams of pitch voltages to any musical scale, and corrects them for each output's
// measured errors.

pub module

import ./calibration
import ./chatter { Window }
import ./scale
import ./tuning
import ./voltage

pub type Calibration = calibration.Calibration
pub type CalibrationError = calibration.CalibrationError
pub type Code = calibration.Code
pub type DeadBand = chatter.DeadBand
pub type Microvolts = voltage.Microvolts
pub type NoNoteInRange = tuning.NoNoteInRange
pub type Note = scale.Note
pub type Reading = calibration.Reading
pub type Scale = scale.Scale
pub type ScaleError = scale.ScaleError
pub type Tuning = tuning.Tuning

// Quantizes one stream for one output.
pub type Quantizer {
  pub readonly tuning: Tuning,
  // How far past a boundary the voltage may go before the note changes. Set it at any time.
  pub dead_band: DeadBand,
  // The pitch of the last sample's note.
  sounding: i32?,
  // That pitch's index in the tuning, unless `retune` has taken it away.
  held: u32?,
}

pub fn Quantizer.new(take tuning: Tuning, dead_band: DeadBand) -> Quantizer {
  Quantizer { tuning, dead_band, sounding: none, held: none }
}

// Changes the scale or the calibration from the next sample on. If the new tuning has the pitch
// that's sounding, it's still held. Otherwise the next sample starts a new note.
//
// Returns the previous tuning, so that an audio callback needn't free it.
pub fn Quantizer.retune(edit self, take tuning: Tuning) -> Tuning {
  claim never allocates
  claim never frees
  claim terminates

  if @sounding is some(pitch) { @held = tuning.find(pitch) }
  replace(edit @tuning, tuning)
}

// Takes the stream's next samples, in microvolts. For each, it writes the note, the code for the
// output and whether the note has just changed. The stream's first note counts as a change.
pub fn Quantizer.process(
  edit self,
  samples: [i32],
  edit notes: [Note],
  edit codes: [Code],
  edit triggers: [Bool],
) {
  require notes.size == samples.size, codes.size == samples.size, triggers.size == samples.size

  claim never allocates
  claim never frees
  claim terminates

  for at, sample in samples {
    note = match @held {
      some(held) if Window.around(@tuning, held, @dead_band).has(sample) => held
      else => @tuning.nearest(sample)
    }

    notes[at] = @tuning.lowest_note + i32(note)
    codes[at] = @tuning.codes[note]
    triggers[at] = @held != note
    @held = note
    @sounding = @tuning.pitches[note]
  }
}

// Snaps streams of pitch voltages to any musical scale, and corrects them for each output's
// measured errors.

pub module

import ./calibration
import ./scale
import ./tuning
import ./voltage

pub type Calibration = calibration.Calibration
pub type CalibrationError = calibration.CalibrationError
pub type Code = calibration.Code
pub type Microvolts = voltage.Microvolts
pub type NoNoteInRange = tuning.NoNoteInRange
pub type Note = scale.Note
pub type Reading = calibration.Reading
pub type Scale = scale.Scale
pub type ScaleError = scale.ScaleError
pub type Tuning = tuning.Tuning

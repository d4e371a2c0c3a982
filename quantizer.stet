// Snaps streams of pitch voltages to any musical scale, and corrects them for each output's
// measured errors.

pub module

import ./scale
import ./voltage

pub type Microvolts = voltage.Microvolts
pub type Note = scale.Note
pub type Scale = scale.Scale
pub type ScaleError = scale.ScaleError

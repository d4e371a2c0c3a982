// Pitch is a voltage, at one volt to the octave. It's counted in whole microvolts, of which a cent
// has about 833.

pub const octave = 1_000_000

// At 1,000 V, the sum or difference of two voltages still fits in a vector's 32-bit lane.
pub const max_microvolts = 1_000_000_000

pub type Microvolts = Int where -max_microvolts <= it <= max_microvolts

// Stands for the pitch before a stream's first sample. It's too low for any tuning to have, so no
// note is the same as it.
pub const no_pitch = i32.min_value()

// The voltages at the two ends of an input's span, in either order.
pub type InputSpan = (Microvolts, Microvolts)

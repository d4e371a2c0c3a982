// A module with eight outputs, and what's patched into each of them.

import math { tau }
import quantizer { Calibration, Reading, Scale }
import random { Rng }

pub const sample_rate = 48_000
pub const dead_band = 5000

pub type Signal = sequence(Int) | glide(Int) | sweep | vibrato | sine

pub table Temperament | period_cents: F64 {
  pentatonic          | 1200.0
  major               | 1200.0
  just                | 1200.0
  equal_12            | 1200.0
  equal_31            | 1200.0
  equal_53            | 1200.0
  bohlen_pierce       | 1901.955
  ninths_of_a_fifth   | 701.955
}

// A sequence's or a glide's number is its steps a second.
pub const signals: [Signal; 8] = [
  :sequence(4),
  :sequence(8),
  :sequence(16),
  :glide(3),
  :glide(6),
  :sweep,
  :vibrato,
  :sine,
]

// Makes the scale in one of twelve keys, whose roots divide its period.
pub fn Temperament.in_key(self, key: Int) -> Scale {
  root = (@period_cents * F64(key) / 12.0 * 1e6 / 1200.0).round().to_int_clamped(0, 2_000_000)
  match self {
    :pentatonic => Scale.from_cents([0.0, 200.0, 400.0, 700.0, 900.0], root: root)
    :major => Scale.from_cents([0.0, 200.0, 400.0, 500.0, 700.0, 900.0, 1100.0], root: root)
    :just => Scale.from_ratios([1.0, 1.125, 1.25, 4.0 / 3.0, 1.5, 5.0 / 3.0, 1.875], root: root)
    :equal_12 => Scale.equal_steps(12, root: root)
    :equal_31 => Scale.equal_steps(31, root: root)
    :equal_53 => Scale.equal_steps(53, root: root)
    :bohlen_pierce => Scale.equal_steps(13, period: 3.0, root: root)
    :ninths_of_a_fifth => Scale.equal_steps(9, period: 1.5, root: root)
  }
}

// Eleven slightly uneven readings of a 16-bit converter, over 10 V.
pub fn readings(edit rng: Rng) -> List<Reading> {
  List.filled_by(11, volts => {
    microvolts = volts * 1_000_000 + rng.between(-8000, 8000)
    Reading { code: i32(volts * 65_535 / 10), microvolts }
  })
}

// Records a signal with 4 mV of noise. The vibrato is centered on a boundary of the scale.
pub fn Signal.record(self, scale: Scale, seconds: Size, edit rng: Rng) -> List<i32> {
  steps = List.filled_by(16 * seconds + 1, _ => 2.0 + F64(rng.below(49)) / 12.0)
  middle = i32(2 * scale.degrees.size)
  boundary = F64(scale.pitch(middle) + scale.pitch(middle + 1)) / 2e6

  List.filled_by(seconds * sample_rate, at => {
    time = F64(at) / F64(sample_rate)
    volts = match self {
      :sequence(rate) => steps[at * rate / sample_rate]
      :glide(rate) => {
        step = at * rate / sample_rate
        progress = min(2.0 * (time * F64(rate) - F64(step)), 1.0)
        steps[step] + (steps[step + 1] - steps[step]) * progress
      }
      :sweep => 10.0 - (20.0 * time / F64(seconds) - 10.0).abs()
      :vibrato => boundary + 0.04 * (tau * 6.0 * time).sin()
      :sine => 5.0 + 4.0 * (tau * 110.0 * time).sin()
    }

    i32((volts * 1e6).to_int_clamped(0, 10_000_000) + rng.between(-2000, 2000))
  })
}

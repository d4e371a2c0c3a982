// Compares the package with the plain version in an optimized build. Ordinary tests run vector code
// a lane at a time, so this is what tries the processor's own instructions.

import random

import ../bench/patch { Signal, Temperament }
import ../quantizer { Calibration, Quantizer, Reading, Scale, Tuning }
import ./compare
import ./plain

data Mismatch { case_name: Text }

// Sweeps through every microvolt of a 20 V range and back, in one block each way.
fn check_sweep() {
  scale = Scale.from_ratios([1.0, 5.0 / 3.0, 7.0 / 3.0], 3.0, root: 250_000)
  readings = [
    Reading { code: 65_000, microvolts: -10_020_000 },
    Reading { code: 32_768, microvolts: 31_000 },
    Reading { code: 500, microvolts: 9_980_000 },
  ]

  notes = plain.notes_in_range(scale, readings)
  var quantizer = Quantizer(Tuning(scale, Calibration(readings)), 5000)
  var stream = plain.Stream {}
  var samples = List.filled_by(20_200_000, at => i32(at - 10_100_000))
  for _ in 0..2 {
    actual = compare.run_in_blocks(edit quantizer, samples, [samples.size])
    if actual != plain.quantize(notes, 5000, edit stream, samples) {
      fail Mismatch { case_name: "sweep" }
    }

    samples.reverse()
  }
}

// The finest scale there can be has a note for each microvolt, which makes 20 million here. That's
// too many for the plain version, but each sample is its own note and code.
fn check_finest_scale() {
  ends = [-10_000_000, 10_000_000]
  output = Calibration(ends.map(end => Reading { code: i32(end), microvolts: end }))
  var quantizer = Quantizer(Tuning(Scale.equal_steps(1_000_000), output), 0), rng = random.new(1)
  samples = List.filled_by(1_000_000, _ => i32(rng.between(ends[0], ends[1])))
  for at, frame in compare.run_in_blocks(edit quantizer, samples, [samples.size]) {
    if frame.note != samples[at] or frame.code != samples[at] {
      fail Mismatch { case_name: "finest scale" }
    }
  }
}

// Plays a second of one of the benchmark's signals, in a new key at each block size.
fn check_patch(signal: Signal, temperament: Temperament) {
  var rng = random.new(1), stream = plain.Stream {}
  readings = patch.readings(edit rng)
  output = Calibration(readings)
  input = signal.record(temperament.in_key(0), 1, edit rng)
  var quantizer = Quantizer(Tuning(temperament.in_key(0), output), patch.dead_band)
  for key, size in [16, 32, 64, 256] {
    scale = temperament.in_key(key)
    _ = quantizer.retune(Tuning(scale, output))
    samples = input[key * 11_776..(key + 1) * 11_776]
    actual = compare.run_in_blocks(edit quantizer, samples, List.filled(samples.size / size, size))
    notes = plain.notes_in_range(scale, readings)
    if actual != plain.quantize(notes, patch.dead_band, edit stream, samples) {
      fail Mismatch { case_name: "{signal} in {temperament}" }
    }
  }
}

fn main() {
  for seed in 0..30_000 {
    for may_wait in [false, true] {
      (actual, expected) = compare.run_both(u64(seed), may_wait)
      if actual != expected {
        fail Mismatch { case_name: "seed {seed}, may wait: {may_wait}" }
      }
    }
  }

  for signal in patch.signals {
    for temperament in Temperament.all { check_patch(signal, temperament) }
  }

  check_sweep()
  check_finest_scale()
}

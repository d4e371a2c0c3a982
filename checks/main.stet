// Compares the package with the plain version in an optimized build. Ordinary tests run vector code
// a lane at a time, so this is what tries the processor's own instructions.

import random

import ../bench/patch { Signal, Temperament }
import ../quantizer { Calibration, InputSpan, Quantizer, Reading, Scale, SettlingTime, Tuning }
import ./compare
import ./generate { Feature }
import ./plain

data Mismatch { case_name: Text }

// Sweeps through every microvolt of a 20 V range and back, in one block each way.
fn check_sweep() {
  scale = Scale.from_ratios([1.0, 5.0 / 3.0, 7.0 / 3.0], 3.0, root: 250_000)
  readings = [
    Reading { code: 65_000, microvolts: -10_020_000 },
    Reading { code: 32_768, microvolts: 31_000 },
    Reading { code: 500, microvolts: 9_980_000 },
  ]

  notes = plain.notes_within_reach(scale, readings)
  var quantizer = Quantizer(Tuning(scale, Calibration(readings)), 5000)
  var stream = plain.Stream {}
  var samples = List.filled_by(20_200_000, at => i32(at - 10_100_000))
  for _ in 0..2 {
    actual = compare.run_in_blocks(edit quantizer, samples, [samples.size])
    if actual != plain.quantize(notes, 5000, edit stream, samples) {
      fail Mismatch { case_name: "sweep" }
    }

    samples.reverse()
  }
}

// The finest scale there can be has a note for each microvolt, which makes 20 million here. That's
// too many for the plain version, but each sample, once it's shifted, is its own note and code.
// The input has that span, and the output reaches this far to each side of 0 V.
fn check_finest_scale(reach: Int) {
  span = (-10_000_000, 10_000_000)
  ends = [-reach, reach]
  output = Calibration(ends.map(end => Reading { code: i32(end), microvolts: end }))
  input_span: InputSpan? = if reach < span.1 { span } else { none }
  var quantizer = Quantizer(Tuning(Scale.equal_steps(1_000_000), output, input_span), 0)
  var rng = random.new(1)
  samples = List.filled_by(1_000_000, _ => i32(rng.between(span.0, span.1)))
  for shift in [0, 10_000, -10_000] {
    quantizer.shift = shift
    for at, frame in compare.run_in_blocks(edit quantizer, samples, [samples.size]) {
      note = (samples[at] + shift).clamp(ends[0], ends[1])
      if frame.note != note or frame.code != note {
        fail Mismatch { case_name: "finest scale to {reach}, shifted by {shift}" }
      }
    }
  }
}

// Plays a second of one of the benchmark's signals, in a new key at each block size. A clock
// ticks 48 times a second.
fn check_patch(
  signal: Signal,
  temperament: Temperament,
  settling_time: SettlingTime,
  is_clocked: Bool,
) {
  var rng = random.new(1), stream = plain.Stream {}
  readings = patch.readings(edit rng)
  output = Calibration(readings)
  input = signal.record(temperament.in_key(0), 1, edit rng)
  var quantizer = Quantizer(Tuning(temperament.in_key(0), output), patch.dead_band, settling_time)
  levels = List.filled_by(11_776, at => at % 1000 < 100)
  clock: [Bool]? = if is_clocked { levels[..] } else { none }
  for key, size in [16, 32, 64, 256] {
    scale = temperament.in_key(key)
    _ = quantizer.retune(Tuning(scale, output))
    samples = input[key * 11_776..(key + 1) * 11_776]
    sizes = List.filled(samples.size / size, size)
    actual = compare.run_in_blocks(edit quantizer, samples, sizes, clock)
    notes = plain.notes_within_reach(scale, readings)
    if actual
        != plain.quantize(notes, patch.dead_band, edit stream, samples, u32(settling_time), clock) {
      fail Mismatch {
        case_name: "{signal} in {temperament}, {settling_time}, clocked: {is_clocked}",
      }
    }
  }
}

// Waits for the longest settling time in one block, with a clock that's always high or with none.
fn check_longest_wait(is_clocked: Bool) {
  (longest, scale) = (1_000_000, Scale.equal_steps(12))
  readings = [Reading { code: 0, microvolts: 0 }, Reading { code: 1000, microvolts: 10_000_000 }]
  var quantizer = Quantizer(Tuning(scale, Calibration(readings)), 5000, longest)
  samples = List.filled_by(3 * longest, at => i32(if at == 0 { 0 } else { 1_000_000 }))
  levels = List.filled(samples.size, true)
  clock: [Bool]? = if is_clocked { levels[..] } else { none }

  // A tick begins the wait at sample 0, and without one the leap begins it at sample 1.
  due = if is_clocked { longest } else { longest + 1 }
  for at, frame in compare.run_in_blocks(edit quantizer, samples, [samples.size], clock) {
    if frame.note != 12 * Int(at >= due) or frame.trigger != (at == 0 or at == due) {
      fail Mismatch { case_name: "longest wait, clocked: {is_clocked}" }
    }
  }
}

fn check_streams(count: Int, features: [Feature]) {
  for seed in 0..count {
    (actual, expected) = compare.run_both(u64(seed), features)
    if actual != expected { fail Mismatch { case_name: "seed {seed}, with {features}" } }
  }
}

fn main() {
  check_streams(30_000, [])
  check_streams(10_000, [:waits])
  check_streams(2500, [:shifts])
  check_streams(2500, [:waits, :shifts])
  check_streams(1500, [:shifts, :spans])
  check_streams(1500, [:waits, :shifts, :spans])

  for signal in patch.signals {
    for temperament in Temperament.all {
      check_patch(signal, temperament, settling_time: 0, is_clocked: false)
      check_patch(signal, temperament, settling_time: 96, is_clocked: false)
      check_patch(signal, temperament, settling_time: 96, is_clocked: true)
    }
  }

  for is_clocked in [false, true] { check_longest_wait(is_clocked) }
  check_sweep()
  for reach in [10_000_000, 5_000_000] { check_finest_scale(reach) }
}

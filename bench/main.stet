// Times `process` on several scales, signals and block sizes, and then with a settling time, with
// a clock, with a shift and with an input's span.

import math { tau }
import quantizer { Calibration, Quantizer, Reading, Scale, Tuning }
import random

const sample_rate = 48_000
const rounds = 200
const block_sizes = [1, 8, 16, 32, 256]

// One second of a sine wave from 1 V to 9 V, with 4 mV of noise.
fn noisy_sine(hertz: F64) -> List<i32> {
  var rng = random.new(1)
  List.filled_by(sample_rate, time => {
    volts = 5.0 + 4.0 * (tau * hertz * F64(time) / F64(sample_rate)).sin()
    i32((volts * 1e6).to_int_clamped(0, 10_000_000) + rng.below(4000))
  })
}

fn white_noise() -> List<i32> {
  var rng = random.new(1)
  List.filled_by(sample_rate, _ => i32(rng.below(10_000_000)))
}

// One second of a square wave.
fn square_clock(hertz: Int) -> List<Bool> {
  List.filled_by(sample_rate, time => 2 * hertz * time / sample_rate % 2 == 0)
}

// Returns the median of the rounds.
fn nanoseconds_per_sample(
  edit voice: Quantizer,
  samples: [i32],
  clock: [Bool]?,
  block_size: Int,
) -> F64 {
  var notes = List.filled(block_size, i32(0)), codes = List.filled(block_size, i32(0))
  var triggers = List.filled(block_size, false), times = List<Duration>()
  blocks = samples.size / block_size
  for _ in 0..rounds {
    start = Clock.monotonic()
    if clock is some(levels) {
      for block in 0..blocks {
        (at, end) = (block * block_size, (block + 1) * block_size)
        voice.process_clocked(
          samples[at..end],
          levels[at..end],
          edit notes,
          edit codes,
          edit triggers,
        )
      }
    } else {
      for block in 0..blocks {
        at = block * block_size
        voice.process(samples[at..at + block_size], edit notes, edit codes, edit triggers)
      }
    }

    times.push(Clock.monotonic() - start)
  }

  times.sorted()[rounds / 2].float_seconds() * 1e9 / F64(blocks * block_size)
}

fn print_times(name: Str, edit voice: Quantizer, samples: [i32], clock: [Bool]? = none) {
  var line = name.pad_start(28)
  for size in block_sizes {
    line.add(nanoseconds_per_sample(edit voice, samples, clock, size).to_fixed(2).pad_start(8))
  }

  Console.print(line)
}

// The last two are too bunched for equal cells, and the dead band is wider than 1,200's steps.
fn scales() -> List<(Text, Scale)> {
  var named = [7, 12, 31, 53, 1200].map(steps => ("{steps} notes", Scale.equal_steps(steps)))
  for count in [4, 24] {
    named.push(("{count} bunched", Scale.from_cents(List.filled_by(count, i => 25.0 * F64(i)))))
  }

  named
}

fn main() {
  output = Calibration([
    Reading { code: 0, microvolts: -12_000 },
    Reading { code: 65_535, microvolts: 10_040_000 },
  ])

  signals = [
    ("0.2 Hz sine", noisy_sine(0.2)),
    ("110 Hz sine", noisy_sine(110.0)),
    ("white noise", white_noise()),
  ]

  Console.print("Nanoseconds per sample, in blocks of {block_sizes}")
  for (scale_name, scale) in scales() {
    var voice = Quantizer(Tuning(scale, output), dead_band: 5000)
    for (name, samples) in signals { print_times("{scale_name}, {name}", edit voice, samples) }
  }

  Console.print("With 12 notes, and a settling time of 2 ms")
  var voice = Quantizer(Tuning(Scale.equal_steps(12), output), dead_band: 5000, settling_time: 96)
  for (name, samples) in signals { print_times(name, edit voice, samples) }
  print_times("white noise, 8 Hz clock", edit voice, white_noise(), square_clock(8)[..])

  Console.print("With no settling time, and a tick at every other sample")
  voice.settling_time = 0
  print_times("white noise", edit voice, white_noise(), square_clock(sample_rate / 2)[..])

  Console.print("With no settling time, and a shift of 2")
  voice.shift = 2
  for (name, samples) in signals { print_times(name, edit voice, samples) }

  Console.print("With no shift, and an input that spans more than the output")
  voice.shift = 0
  _ = voice.retune(Tuning(Scale.equal_steps(12), output, input_span: (-5_000_000, 12_000_000)))
  for (name, samples) in signals { print_times(name, edit voice, samples) }
}

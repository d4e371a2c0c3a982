// Times an hour's playing of the module in patch.stet, with a quarter of it at each block size.
// An argument from 1 to 7 moves each scale along by that many outputs.

import quantizer { Calibration, Quantizer, Tuning }
import random { Rng }

import ./patch { Temperament, sample_rate }

const recorded_seconds = 10
const repeats_per_quarter = 90

type Output {
  temperament: Temperament,
  calibration: Calibration,
  input: List<i32>,
  voice: Quantizer,
  samples_to_next_key: Int,
}

fn Output.new(signal: patch.Signal, temperament: Temperament, edit rng: Rng) -> Output {
  scale = temperament.in_key(0)
  calibration = Calibration(patch.readings(edit rng))
  Output {
    temperament,
    input: signal.record(scale, recorded_seconds, edit rng),
    voice: Quantizer(Tuning(scale, calibration), patch.dead_band),
    calibration,
    samples_to_next_key: rng.below(sample_rate),
  }
}

fn Output.change_key(edit self, edit rng: Rng) {
  _ = @voice.retune(Tuning(@temperament.in_key(rng.below(12)), @calibration))
  @samples_to_next_key = rng.between(sample_rate * 9 / 10, sample_rate * 11 / 10)
}

// Returns a sum of what each block ended on, by which two builds can be compared.
fn play_quarter(edit outputs: [Output], block_size: Size, edit rng: Rng) -> Int {
  var notes = List.filled(block_size, i32(0)), codes = List.filled(block_size, i32(0))
  var triggers = List.filled(block_size, false), sum = 0
  last = block_size - 1
  for _ in 0..repeats_per_quarter {
    for block in 0..recorded_seconds * sample_rate / block_size {
      at = block * block_size
      for edit output in outputs {
        if output.samples_to_next_key <= 0 { output.change_key(edit rng) }
        output.samples_to_next_key -= block_size
        samples = output.input[at..at + block_size]
        output.voice.process(samples, edit notes, edit codes, edit triggers)
        sum += Int(notes[last]) + Int(codes[last]) + Int(triggers[last])
      }
    }
  }

  sum
}

fn main() {
  turn = Env.args().first()?.to_int() else 0
  var rng = random.new(1), outputs = List<Output>()
  for index, signal in patch.signals {
    outputs.push(Output(signal, Temperament.all[(index + turn).floor_mod(8)], edit rng))
  }

  hour_start = Clock.monotonic()
  for block_size in [16, 32, 64, 256] {
    start = Clock.monotonic()
    Console.print(
      "Blocks of {block_size} sum to {play_quarter(edit outputs, block_size, edit rng)}"
    )
    Log.line("Blocks of {block_size} took {(Clock.monotonic() - start).ms()} ms")
  }

  Log.line("The hour took {(Clock.monotonic() - hour_start).ms()} ms")
}

// Plays a noisy, rising voltage through one calibrated output, and changes the scale halfway.

import quantizer { Calibration, DeadBand, Quantizer, Reading, Scale, Tuning }
import random

const block_size = 32
const block_count = 120

// A 16-bit output whose offset and gain are a little off, and which sags toward the top.
const readings = [
  Reading { code: 0, microvolts: -21_400 },
  Reading { code: 13_107, microvolts: 987_900 },
  Reading { code: 26_214, microvolts: 1_994_100 },
  Reading { code: 65_535, microvolts: 4_971_300 },
]

// Returns a line for each trigger.
fn play(dead_band: DeadBand) -> List<Text> {
  output = Calibration(readings)
  pentatonic = Scale.from_cents([0.0, 200.0, 400.0, 700.0, 900.0])
  bohlen_pierce = Scale.equal_steps(13, period: 3.0)
  var voice = Quantizer(Tuning(pentatonic, output), dead_band), scale_name = "pentatonic"

  var samples = [i32(0); block_size], triggers = [false; block_size]
  var notes = [i32(0); block_size], codes = [i32(0); block_size]
  var noise = random.new(1), lines = List<Text>()
  for block in 0..block_count {
    if block == block_count / 2 {
      _ = voice.retune(Tuning(bohlen_pierce, output))
      scale_name = "Bohlen-Pierce"
    }

    for k in 0..block_size {
      samples[k] = i32((block * block_size + k) * 500 + noise.between(-4000, 4000))
    }

    voice.process(samples, edit notes, edit codes, edit triggers)

    for k, note in notes {
      if not triggers[k] { continue }
      pitch = voice.tuning.pitch(note) else panic("a chosen note is in the tuning")
      lines.push("{volts(samples[k])} -> {volts(pitch)}, code {codes[k]}, {scale_name} note {note}")
    }
  }

  lines
}

fn volts(microvolts: i32) -> Text { "{(F64(microvolts) / 1e6).to_fixed(3).pad_start(6)} V" }

fn main() {
  steady = play(dead_band: 8000)
  for line in steady { Console.print(line) }
  Console.print("{steady.size} triggers with an 8 mV dead band, and {play(0).size} without it")
}

test "the dead band leaves one trigger for each note that the voltage passes" {
  // The pentatonic's notes 0 to 5, and then Bohlen-Pierce's 8 to 16.
  expect play(8000).size == 6 + 9
  expect play(0).size > 6 + 9
}

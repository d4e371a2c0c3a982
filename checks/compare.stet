// Runs the package beside the plain version, for the tests.

import random

import ./generate { Feature, Setup }
import ./plain { Frame, PlainNote }
import ../quantizer { Calibration, Quantizer, Tuning }

// Gives the samples to a quantizer in blocks of these sizes, with their clock if they have one.
pub fn run_in_blocks(
  edit quantizer: Quantizer,
  samples: [i32],
  sizes: [Int],
  clock: [Bool]? = none,
) -> List<Frame> {
  // These start as junk, so that an item which isn't written shows.
  var notes = List.filled(samples.size, i32.min_value())
  var codes = List.filled(samples.size, i32.min_value())
  var triggers = List.filled(samples.size, true)

  var at = 0
  for size in sizes {
    end = at + size
    if clock is some(levels) {
      quantizer.process_clocked(
        samples[at..end],
        levels[at..end],
        edit notes[at..end],
        edit codes[at..end],
        edit triggers[at..end],
      )
    } else {
      quantizer.process(
        samples[at..end],
        edit notes[at..end],
        edit codes[at..end],
        edit triggers[at..end],
      )
    }

    at = end
  }

  List.filled_by(samples.size, i => Frame { note: notes[i], code: codes[i], trigger: triggers[i] })
}

// Plays some samples through both versions, with the quantizer's settings. Returns the package's
// frames and then the plain version's.
pub fn play_both(
  edit quantizer: Quantizer,
  edit stream: plain.Stream,
  notes: [PlainNote],
  samples: [i32],
  sizes: [Int],
  clock: [Bool]?,
) -> (List<Frame>, List<Frame>) {
  (dead_band, settling_time) = (u32(quantizer.dead_band), u32(quantizer.settling_time))
  shift = i32(quantizer.shift)
  expected = plain.quantize(notes, dead_band, edit stream, samples, settling_time, clock, shift)
  (run_in_blocks(edit quantizer, samples, sizes, clock), expected)
}

// Plays a generated stream, whose scale, output and settings change along the way. Returns the
// package's frames and then the plain version's.
pub fn run_both(seed: u64, features: [Feature]) -> (List<Frame>, List<Frame>) {
  var rng = random.new(seed), actual = List<Frame>(), expected = List<Frame>()
  var setup = generate.first_setup(edit rng, features)
  var quantizer = Quantizer(tuning_for(setup), 0), stream = plain.Stream {}
  for _ in 0..8 {
    notes = plain.notes_within_reach(setup.scale, setup.readings, setup.input_span)
    stretch = generate.stretch(edit rng, features, setup.scale, notes, stream)
    quantizer.dead_band = stretch.dead_band
    quantizer.settling_time = stretch.settling_time
    if stretch.new_shift is some(shift) { quantizer.shift = shift }

    clock = stretch.clock.map(levels => levels[..])
    frames = play_both(edit quantizer, edit stream, notes, stretch.samples, stretch.sizes, clock)
    actual.append(frames.0)
    expected.append(frames.1)

    // Sometimes only the settings change.
    if rng.chance(0.25) { continue }
    setup = generate.changed_setup(edit rng, features, setup)
    _ = quantizer.retune(tuning_for(setup))
  }

  (actual, expected)
}

fn tuning_for(setup: Setup) -> Tuning {
  Tuning(setup.scale, Calibration(setup.readings), setup.input_span)
}

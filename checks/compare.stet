// Runs the package beside the plain version, for the tests.

import random

import ./generate
import ./plain { Frame }
import ../quantizer { Calibration, Quantizer, Tuning }

// Gives the samples to a quantizer in blocks of these sizes, with their clock if they have one.
pub fn run_in_blocks(
  edit quantizer: Quantizer,
  samples: [i32],
  sizes: [Int],
  clock: [Bool]? = none,
) -> List<Frame> {
  // These start as junk, so that an item which isn't written shows.
  var notes = List.filled(samples.size, i32.min_value())
  var codes = List.filled(samples.size, i32.min_value())
  var triggers = List.filled(samples.size, true)

  var at = 0
  for size in sizes {
    end = at + size
    if clock is some(levels) {
      quantizer.process_clocked(
        samples[at..end],
        levels[at..end],
        edit notes[at..end],
        edit codes[at..end],
        edit triggers[at..end],
      )
    } else {
      quantizer.process(
        samples[at..end],
        edit notes[at..end],
        edit codes[at..end],
        edit triggers[at..end],
      )
    }

    at = end
  }

  List.filled_by(samples.size, i => Frame { note: notes[i], code: codes[i], trigger: triggers[i] })
}

// Plays a generated stream, whose scale, output and settings change along the way. Some tunings
// only get an empty block. Returns the package's frames and then the plain version's.
// Unless `may_wait` is set, the settling time stays at 0 and there's no clock. Unless `may_shift`
// is, the shift stays at 0. Unless `may_span` is, no tuning has an input's span.
pub fn run_both(
  seed: u64,
  may_wait: Bool,
  may_shift: Bool = false,
  may_span: Bool = false,
) -> (List<Frame>, List<Frame>) {
  var rng = random.new(seed), actual = List<Frame>(), expected = List<Frame>()
  var setup = generate.setup(edit rng)
  if may_span { setup = generate.with_span(edit rng, setup) }
  var quantizer = Quantizer(Tuning(setup.scale, Calibration(setup.readings), setup.input_span), 0)
  var stream = plain.Stream {}
  for _ in 0..8 {
    notes = plain.notes_within_reach(setup.scale, setup.readings, setup.input_span)
    dead_band = generate.dead_band(edit rng, setup.scale)
    var samples = generate.stream(edit rng, notes.map(note => note.pitch), dead_band)
    if stream.chosen is some(pitch) and rng.chance(0.5) { samples.insert(0, i32(pitch)) }
    if stream.wait is some(wait) and rng.chance(0.7) {
      samples = List.filled(rng.below(40), wait.sample) + samples
    }

    if rng.chance(0.2) { samples.clear() }

    settling_time = if may_wait { generate.settling_time(edit rng) } else { 0 }
    levels = generate.clock(edit rng, samples.size)
    clock: [Bool]? = if may_wait and rng.chance(0.5) { levels[..] } else { none }
    quantizer.dead_band = dead_band
    quantizer.settling_time = settling_time
    if may_shift and rng.chance(0.5) { quantizer.shift = generate.shift(edit rng) }
    shift = i32(quantizer.shift)
    sizes = generate.block_sizes(edit rng, samples.size) + [0]
    actual.append(run_in_blocks(edit quantizer, samples, sizes, clock))
    expected.append(
      plain.quantize(notes, u32(dead_band), edit stream, samples, u32(settling_time), clock, shift)
    )

    // Sometimes only the settings change.
    if rng.chance(0.25) { continue }

    setup = if rng.chance(0.5) {
      generate.nudged(edit rng, setup)
    } else {
      generate.next_setup(edit rng, setup)
    }

    if may_span and rng.chance(0.5) { setup = generate.with_span(edit rng, setup) }
    _ = quantizer.retune(Tuning(setup.scale, Calibration(setup.readings), setup.input_span))
  }

  (actual, expected)
}

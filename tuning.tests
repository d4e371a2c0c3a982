import random

import ./checks/generate
import ./checks/plain { PlainNote }
import ./checks/voice { readings_between }

fn output(lowest: Int, highest: Int) -> Calibration {
  Calibration.new(readings_between(lowest, highest, top_code: 1000))
}

test "notes at the very ends of the range are playable" {
  tuning = Tuning.new(Scale.new([0, 30], 100), output(-100, 100))
  expect tuning.lowest_note == -2
  expect tuning.pitches == [-100, -70, 0, 30, 100]
  expect tuning.codes == [0, 150, 500, 650, 1000]
}

test "notes a microvolt outside the range aren't" {
  tuning = Tuning.new(Scale.new([0, 30], 100), output(-99, 99))
  expect tuning.pitch(-1) == -70 and tuning.pitch(1) == 30
  expect tuning.pitch(-2) is none and tuning.pitch(2) is none
}

test "a range that falls between two notes is refused" {
  expect Tuning.new(Scale.new([0, 30], 100), output(31, 99)) fails NoNoteInRange {}
}

test "a span adds the notes out to its ends, which aren't playable" {
  tuning = Tuning.new(Scale.new([0, 30], 100), output(-10, 40), each((-100, 100), (129, -169)))
  expect tuning.lowest_note == -2
  expect tuning.pitches == [-100, -70, 0, 30, 100]
  expect tuning.codes == [200, 200, 200, 800, 800]
  expect [-2, -1, 0, 1, 2].map(note => tuning.pitch(i32(note))) == [none, none, 0, 30, none]
}

test "a span never takes notes away, or leaves a gap" {
  (span, pitches): (InputSpan, List<i32>) =
    each(((5, 5), [0, 30]), ((-69, 99), [0, 30]), ((200, 200), [0, 30, 100, 130, 200]))
  expect Tuning.new(Scale.new([0, 30], 100), output(-10, 40), span).pitches == pitches
}

test "a range that falls between two notes is refused, whatever the span" {
  expect Tuning.new(Scale.new([0, 30], 100), output(31, 99), (-1000, 1000)) fails NoNoteInRange {}
}

test "a tuning has the plain version's notes and codes" (seed: u64) {
  var rng = random.new(seed), setup = generate.setup(edit rng)
  if each(false, true) { setup = generate.with_span(edit rng, setup) }
  tuning = Tuning.new(setup.scale, Calibration.new(setup.readings), setup.input_span)
  notes = List.filled_by(tuning.pitches.size, i => {
    number = i32(tuning.lowest_note + i)
    code = tuning.pitch(number).map(_ => Int(tuning.codes[i]))
    PlainNote { number, pitch: tuning.pitches[i], code }
  })

  expect notes == plain.notes_within_reach(setup.scale, setup.readings, setup.input_span)
}

test "folding finds the nearest note on both sides of every boundary" (seed: u64) {
  var rng = random.new(seed)
  setup = generate.setup(edit rng)
  tuning = Tuning.new(setup.scale, Calibration.new(setup.readings))
  last = i32(tuning.pitches.size - 1)
  expect tuning.fold.place([i32.min_value(), i32.max_value()]).nearest() == [0, last]

  for index in 0..Int(last) {
    (below, above) = (i32(index), i32(index + 1))
    halfway = (tuning.pitches[below] + tuning.pitches[above]) >> 1
    samples = [tuning.pitches[below], halfway, halfway + 1, tuning.pitches[above]]
    expect tuning.fold.place(samples).nearest() == [below, below, above, above]
  }
}

fn keeps_bands_in_cells(tuning: Tuning) -> Bool {
  band = i32(tuning.fold.cells.widest_band)
  for index in 0..tuning.pitches.size - 1 {
    halfway = (tuning.pitches[index] + tuning.pitches[index + 1]) >> 1
    places = tuning.fold.place([halfway + 1 - band, halfway + band])
    if places.below != [i32(index); 2] or places.past != [1 - band, band] { return false }
  }

  true
}

test "each boundary's widest dead band is inside its own cell, in every repeat" (seed: u64) {
  var rng = random.new(seed)
  setup = generate.setup(edit rng)
  tuning = Tuning.new(setup.scale, Calibration.new(setup.readings))
  expect tuning.fold.cells.widest_band == 0 or keeps_bands_in_cells(tuning)
}

test "cells that drift over 2,000 V still have the right boundaries" {
  (steps, period) = each((1, 3.0), (7, 2.0), (15, 2.0), (16, 1.5), (53, 2.0))
  tuning = Tuning.new(Scale.equal_steps(steps, period), output(-1_000_000_000, 1_000_000_000))
  expect tuning.fold.cells.layout is :equal(_)
  expect keeps_bands_in_cells(tuning)
}

import random

import ./checks/generate
import ./voltage { max_microvolts }

// A fold keeps only one repeat, so this can try ranges with far more notes than a tuning could
// hold.
test "any scale folds right over any number of repeats" (seed: u64) {
  var rng = random.new(seed)
  period = rng.between(1, min(1 << rng.between(2, 30), max_microvolts))
  scale = generate.scale_with(edit rng, rng.between(1, 1 << rng.below(8)), period)
  lowest = scale.first_note_from(generate.near_ends(edit rng, -max_microvolts, -period))
  highest = scale.first_note_from(generate.near_ends(edit rng, period, max_microvolts) + 1) - 1
  fold = Fold(scale, lowest, highest)
  expect fold.place([i32.min_value(), i32.max_value()]).nearest() == [0, highest - lowest]

  band = i32(fold.cells.widest_band)
  for _ in 0..100 {
    note = i32(generate.near_ends(edit rng, lowest, highest - 1))
    (below, above) = (note - lowest, note - lowest + 1)
    halfway = i32((scale.pitch(note) + scale.pitch(note + 1)) >> 1)
    samples = [i32(scale.pitch(note)), halfway, halfway + 1, i32(scale.pitch(note + 1))]
    expect fold.place(samples).nearest() == [below, below, above, above]
    if band > 0 {
      places = fold.place([halfway + 1 - band, halfway + band])
      expect places.below == [below; 2] and places.past == [1 - band, band]
    }
  }
}

// Makes up cases for the tests, from a few microvolts wide to the largest that the types allow.

import random { Rng }

import ./calibration { Reading }
import ./scale { Scale }
import ./voltage { max_microvolts }

// A scale and an output. At least one note is in range.
pub data Setup { scale: Scale, readings: List<Reading> }

pub fn setup(edit rng: Rng) -> Setup {
  // Tiny periods make ties and neighboring notes common.
  period = rng.between(1, one_of(edit rng, [4, 40, 1000, 2_000_000, max_microvolts]))
  degree_count = rng.between(1, one_of(edit rng, [2, 13, 13, 70, 300]))
  degrees = List.filled_by(degree_count, _ => rng.below(period))
  root = near_ends(edit rng, -max_microvolts, max_microvolts)
  scale = Scale.new(degrees, period, root) catch _ { panic("the degrees and period are valid") }

  // The range is built around a note, and may be narrower than a repeat.
  anchor = near_ends(edit rng, period - max_microvolts, max_microvolts)
  pitch = anchor - (anchor - root - degrees[0]).floor_mod(period)
  reach = one_of(edit rng, [1, period / 3 + 1, period * (1 + 60 / degree_count)])
  lowest = max(pitch - rng.between(1, reach), -max_microvolts)
  highest = min(pitch + rng.between(0, reach), max_microvolts)
  Setup { scale, readings: readings(edit rng, lowest, highest) }
}

fn readings(edit rng: Rng, lowest: Int, highest: Int) -> List<Reading> {
  var voltages = List.filled_by(rng.below(6), _ => rng.between(lowest, highest)) + [lowest, highest]
  voltages.sort()
  voltages.dedup()

  direction = one_of(edit rng, [1, -1])
  largest_step = one_of(edit rng, [3, 10_000, 500_000_000])
  var code = -3 * direction * largest_step, measured = List<Reading>()
  for microvolts in voltages {
    code += direction * rng.between(1, largest_step)
    measured.push(Reading { code: i32(code), microvolts })
  }

  rng.shuffle(edit measured)
  measured
}

fn one_of(edit rng: Rng, choices: [Int]) -> Int { choices[rng.below(choices.size)] }

fn near_ends(edit rng: Rng, low: Int, high: Int) -> Int {
  inside = rng.between(low, high)
  one_of(edit rng, [low, inside, inside, high])
}

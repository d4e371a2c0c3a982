// A shift, which moves the notes that are heard by some steps of the scale.

import random

import ./checks/compare
import ./checks/generate { Feature }
import ./checks/voice { Voice, key_of_c, key_of_g, major, ten_volt_tuning }
import ./quantizer { Quantizer, Scale, Shift }

test "a shift of 2 plays thirds, in key" {
  var voice = Voice(shift: 2)
  expect voice.play([1000, 1170, 1330, 1330]) == [9, 10, 11, 11]
  expect voice.triggers() == [0, 1, 2]
  expect voice.codes() == [8771, 9314, 10_401, 10_401]
}

test "a negative shift plays lower notes" {
  var voice = Voice(shift: -7)
  expect voice.play([2000, 2170]) == [7, 8]
  voice.quantizer.shift = -1
  expect voice.play([2000]) == [13]
  expect voice.triggers() == [0, 1, 2]
  expect voice.codes() == [6598, 7684, 12_574]
}

test "the boundaries stay where they were" {
  var voice = Voice(shift: 1)
  expect voice.play([1330, 1378, 1381, 1372, 1369]) == [10, 10, 11, 11, 10]
  expect voice.triggers() == [0, 2, 4]
}

test "turning the knob inside the dead band keeps the chosen note" {
  var voice = Voice()
  expect voice.play([1000, 1085]) == [7, 7]
  voice.quantizer.shift = 2
  expect voice.play([1085]) == [9]
  voice.quantizer.shift = 5
  expect voice.play([]).is_empty()
  voice.quantizer.shift = 2
  expect voice.play([1085]) == [9]
  voice.quantizer.shift = 0
  expect voice.play([1085]) == [7]
  expect voice.triggers() == [0, 2, 4]
}

test "after turning the knob at the edge of the dead band, a wobble can trigger once more" {
  var voice = Voice()
  expect voice.play([1000, 1088]) == [7, 7]
  voice.quantizer.shift = 2
  expect voice.play([1088, 1089, 1088]) == [9, 10, 10]
  expect voice.triggers() == [0, 2, 3]
}

test "a shift applies during a wait, and leaves it as it is" {
  var voice = Voice(settling_time: 2)
  expect voice.play([1000, 1580]) == [7, 7]
  voice.quantizer.shift = 1
  expect voice.play([1580, 1580, 1580]) == [8, 12, 12]
  expect voice.triggers() == [0, 2, 3]
}

test "a shift applies between ticks" {
  var voice = Voice()
  expect voice.play_clocked([1000, 1750], [1, 0]) == [7, 7]
  voice.quantizer.shift = 2
  expect voice.play_clocked([1750, 1750], [0, 1]) == [9, 14]
  expect voice.triggers() == [0, 2, 3]
}

test "a change of key keeps the shift" {
  var voice = Voice(shift: 2)
  expect voice.play([1330]) == [11]
  voice.change_key(key_of_g)
  expect voice.play([1330, 1170]) == [7, 6]
  expect voice.triggers() == [0, 2]
  expect voice.codes() == [10_401, 10_401, 9858]
}

test "a shift counts the steps of a scale with another period" {
  var voice = Voice(shift: 13)
  voice.change_scale(Scale.equal_steps(13, period: 3.0))
  expect voice.play([1000, 1100]) == [21, 22]
  expect voice.triggers() == [0, 1]
  expect voice.codes() == [16_771, 17_565]
}

test "the shift is from -10,000 to 10,000, and 0 unless it's given" {
  tuning = ten_volt_tuning(major(key_of_c))
  expect Quantizer(tuning, 5000).shift == 0
  expect Quantizer(tuning, 5000, shift: -3).shift == -3
  expect [-10_001, -10_000, 10_000, 10_001].map(steps => Shift.of(steps) is not none)
    == [false, true, true, false]
}

test "steps that lead out of range stop at its end, which triggers once" {
  var voice = Voice(shift: 2)
  expect voice.play([9580, 9750, 9920, 10_000, 9580]) == [69, 70, 70, 70, 69]
  voice.quantizer.shift = -2
  expect voice.play([420, 330, 170, 0, 420]) == [1, 0, 0, 0, 1]
  expect voice.triggers() == [0, 1, 4, 5, 6, 9]
}

test "turning the knob further out of range doesn't trigger" {
  (direction, end) = each((1, 70), (-1, 0))
  var voice = Voice(shift: 100 * direction)
  expect voice.play([5000]) == [end]
  voice.quantizer.shift = 10_000 * direction
  expect voice.play(List.filled(20, 6000)) == List.filled(20, end)
  expect voice.triggers() == [0]
}

test "a voltage beyond the range is shifted from the note at that end" {
  var voice = Voice(shift: -2)
  expect voice.play([20_000]) == [68]
}

test "a shift that cancels the voltage's move doesn't trigger" {
  var voice = Voice()
  expect voice.play([1330]) == [9]
  voice.quantizer.shift = 2
  expect voice.play([1000]) == [9]
  voice.quantizer.shift = 0
  expect voice.play([1330]) == [9]
  expect voice.triggers() == [0]
}

test "an empty block doesn't use up the trigger for a shift that's set back" {
  var voice = Voice(shift: 2)
  expect voice.play([1000]) == [9]
  voice.quantizer.shift = 0
  expect voice.play([]).is_empty() and voice.play_clocked([], []).is_empty()
  expect voice.play([1000]) == [7]
  expect voice.triggers() == [0, 1]
}

test "a new key triggers if the chosen note stays, and its third moves" {
  // The third above D is F in C major, and F sharp in G major.
  var voice = Voice(shift: 2)
  expect voice.play([1170]) == [10]
  voice.change_key(key_of_g)
  expect voice.play([1170]) == [6]
  expect voice.triggers() == [0, 1]
}

test "a new key doesn't trigger if the chosen note is lost, and its third stays" {
  // F gives way to F sharp, and the third above each is A.
  var voice = Voice(shift: 2)
  expect voice.play([1420]) == [12]
  voice.change_key(key_of_g)
  expect voice.play([1420]) == [8]
  expect voice.triggers() == [0]
}

test "a new key keeps the shift, even if the voltage now chooses the note that was heard" {
  // F gives way to E, so the step below it goes from E to D.
  var voice = Voice(shift: -1)
  expect voice.play([1400]) == [9]
  voice.change_key(key_of_g)
  expect voice.play([1400]) == [4]
  expect voice.triggers() == [0, 1]
}

test "a wait goes on when the new key only lacks the shifted note" {
  var voice = Voice(settling_time: 2, shift: 2)
  expect voice.play([1170, 2000]) == [10, 10]
  voice.change_key(key_of_g)
  expect voice.play([2000, 2000]) == [6, 12]
  expect voice.triggers() == [0, 2, 3]
}

test "a shifted note is the same if it's the nearest, and within 2 microvolts" {
  (degrees, trigger): (List<Int>, Bool) = each(
    ([0, 500_002], false),
    ([0, 499_998], false),
    ([0, 500_003], true),
    ([0, 499_997], true),
    ([0, 499_999, 500_001], false),
    ([0, 499_998, 500_001], true),
  )

  var voice = Voice(shift: 1)
  voice.change_scale(Scale([0, 500_000]))
  expect voice.play([0]) == [1]
  voice.change_scale(Scale(degrees))
  expect voice.play([0]) == [1]
  expect voice.frames[1].trigger == trigger
}

test "shifts match the plain version, however the stream is split" (seed: u64) {
  features: List<Feature> = each([:shifts], [:waits, :shifts])
  (actual, expected) = compare.run_both(seed, features)
  expect actual == expected
}

test "once the shift is set back, the notes are as if it had never moved" (seed: u64) {
  var rng = random.new(seed)
  home = generate.shift(edit rng)
  var voice = Voice(settling_time: rng.between(0, 3), shift: home)
  var steady = copy voice

  for _ in 0..8 {
    semitone = rng.below(120)
    samples = generate.wobble_above(edit rng, semitone)
    levels = generate.clock(edit rng, samples.size)
    clock: [Bool]? = if rng.chance(0.5) { levels[..] } else { none }
    voice.quantizer.shift = if rng.chance(0.5) { home } else { generate.shift(edit rng) }
    (heard, unmoved) = (voice.play(samples, clock), steady.play(samples, clock))
    if voice.quantizer.shift == home { expect heard == unmoved }

    root = rng.below(12) * 83_333
    voice.change_key(root)
    steady.change_key(root)
  }
}

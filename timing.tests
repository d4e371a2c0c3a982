import random

import ./checks/generate
import ./checks/voice { Voice, key_of_c, key_of_g, major, ten_volt_tuning }
import ./quantizer { Quantizer }
import ./checks/compare

const leap = [1000, 1300, 1600, 1800, 1970, 1990, 2000, 2000]

test "a smoothed leap triggers once, when it has settled" {
  var voice = Voice(settling_time: 2)
  expect voice.play(leap) == [7, 7, 7, 7, 7, 7, 14, 14]
  expect voice.triggers() == [0, 6]
  expect voice.codes() == List.filled(6, 6598) + [13_117, 13_117]
}

test "with no settling time, a smoothed leap plays the notes on the way" {
  var voice = Voice(settling_time: 0)
  expect voice.play(leap) == [7, 9, 11, 12, 14, 14, 14, 14]
  expect voice.triggers() == [0, 1, 2, 3, 4]
  expect voice.codes()[..5] == [6598, 8771, 10_401, 11_488, 13_117]
}

test "a sample that fits the held note cancels the wait" {
  var voice = Voice(settling_time: 2)
  expect voice.play([1000, 1580, 1580, 1085, 1580, 1580, 1580]) == [7, 7, 7, 7, 7, 7, 11]
  expect voice.triggers() == [0, 6]
}

test "a whole row that fits the held note cancels the wait" {
  var voice = Voice(settling_time: 2)
  expect voice.play([1000, 1580, 1580]) == [7, 7, 7]
  expect voice.play(List.filled(16, 1000) + [1580, 1580, 1580]) == List.filled(18, 7) + [11]
}

test "a wait that ends on a boundary plays the note nearest to its last sample" {
  var voice = Voice(settling_time: 2)
  expect voice.play([1000, 1248, 1252, 1253, 1248, 1248, 1248]) == [7, 7, 7, 9, 9, 9, 9]
  expect voice.triggers() == [0, 3]
}

test "a change of key keeps the wait, whose note is then the new key's" {
  var voice = Voice(settling_time: 2)
  expect voice.play([1170, 1480]) == [8, 8]
  voice.change_key(key_of_g)
  expect voice.play([1480, 1480]) == [4, 6]
  expect voice.triggers() == [0, 3]
  expect voice.codes() == [7684, 7684, 7684, 9858]
}

test "a note that the new key lacks doesn't wait" {
  var voice = Voice(settling_time: 2)
  expect voice.play([1420, 2000]) == [10, 10]
  voice.change_key(key_of_g)
  expect voice.play([2000, 2000]) == [10, 10]
  expect voice.triggers() == [0, 2]
  expect voice.codes() == [9314, 9314, 13_117, 13_117]
}

test "the note that replaces a lost one gets its whole settling time" {
  // Both 1,916 and 1,957 are nearest to B, and 1,960 is nearest to C but fits B too.
  var voice = Voice(settling_time: 2)
  expect voice.play([1420, 1957, 1957]) == [10, 10, 10]
  voice.change_key(key_of_g)
  expect voice.play([1960, 1916, 1916, 1916]) == [10, 10, 10, 9]
}

test "a glitch is heard if it comes just as the key loses the note" {
  var voice = Voice(settling_time: 4)
  expect voice.play([1417]) == [10]
  voice.change_key(key_of_g)
  expect voice.play([5000, 1500, 1500, 1500, 1500, 1500]) == [31, 31, 31, 31, 31, 6]
  expect voice.triggers() == [0, 1, 6]
}

test "a shorter settling time applies to the wait that's under way" {
  var voice = Voice(settling_time: 5)
  expect voice.play([1000, 2000, 2000, 2000]) == [7, 7, 7, 7]
  voice.quantizer.settling_time = each(1, 0, 3)
  expect voice.play([2000]) == [14]
  expect voice.triggers() == [0, 4]
}

test "a longer settling time applies to the wait that's under way" {
  var voice = Voice(settling_time: 2)
  expect voice.play([1000, 2000, 2000]) == [7, 7, 7]
  voice.quantizer.settling_time = 4
  expect voice.play([2000, 2000, 2000]) == [7, 7, 14]
}

test "a sample with no settling time leaves no wait behind" {
  var voice = Voice(settling_time: 2)
  expect voice.play([1000, 2000, 2000]) == [7, 7, 7]
  voice.quantizer.settling_time = 0
  expect voice.play([1000]) == [7]
  voice.quantizer.settling_time = 2
  expect voice.play([2000, 2000, 2000]) == [7, 7, 14]
}

test "the settling time is from 0 to a million samples, and 0 unless it's given" {
  expect Quantizer(ten_volt_tuning(major(key_of_c)), 5000).settling_time == 0
  expect [-1, 0, 1_000_000, 1_000_001].map(time => SettlingTime.of(time) is not none)
    == [false, true, true, false]
}

test "with a clock, a note only changes at a tick" {
  var voice = Voice(settling_time: 0)
  samples = [1000, 1170, 1330, 1580, 1580, 1378, 1750, 1750]
  expect voice.play_clocked(samples, [0, 0, 1, 1, 0, 1, 0, 1]) == [7, 7, 9, 9, 9, 9, 9, 12]
  expect voice.triggers() == [0, 2, 7]
}

test "a tick waits for a late voltage, and a tick during the wait is ignored" {
  var voice = Voice(settling_time: 2)
  samples = [1000, 1000, 1100, 1170, 1330, 1330, 1330, 1500, 1580, 1750, 1750]
  expect voice.play_clocked(samples, [0, 1, 0, 1, 0, 0, 1, 1, 0, 0, 0])
    == [7, 7, 7, 8, 8, 8, 8, 8, 11, 11, 11]
  expect voice.triggers() == [0, 3, 8]
}

test "a stream's first sample is read at once, and can be a tick too" {
  var voice = Voice(settling_time: 2)
  expect voice.play_clocked([1000, 1330, 1580, 2000], [1, 1, 1, 1]) == [7, 7, 11, 11]
  expect voice.triggers() == [0, 2]
}

test "a note that's lost between ticks gives way to the one nearest the voltage last read" {
  var voice = Voice(settling_time: 0)
  expect voice.play_clocked([1400, 2000], [1, 0]) == [10, 10]
  voice.change_key(key_of_g)
  expect voice.play_clocked([2000, 2000, 2000], [0, 0, 1]) == [5, 5, 10]
  expect voice.triggers() == [0, 2, 4]
  expect voice.codes() == [9314, 9314, 8771, 8771, 13_117]
}

test "changing key and back between two ticks doesn't bring a lost note back" {
  var voice = Voice(settling_time: 0)
  expect voice.play_clocked([1410], [1]) == [10]
  voice.change_key(key_of_g)
  expect voice.play_clocked([1410], [0]) == [5]
  voice.change_key(key_of_c)
  expect voice.play_clocked([1410, 1410], [0, 1]) == [9, 10]
  expect voice.codes() == [9314, 8771, 8771, 9314]
  expect voice.triggers() == [0, 1, 3]
}

test "the voltage last read may have fitted the note, or have had no clock" {
  // Both voltages fit F. The first is nearest to G major's E, and the second to its F sharp.
  var voice = Voice(settling_time: each(0, 2))
  if each(false, true) {
    expect voice.play(List.filled(31, 1400) + [1430]) == List.filled(32, 10)
  } else {
    expect voice.play_clocked([1400, 1430, 1430, 1430], [0, 1, 1, 1]) == [10, 10, 10, 10]
  }

  voice.change_key(key_of_g)
  expect voice.play_clocked([2000], [0]) == [6]
}

test "a lost note gives way to the sample's own nearest note if that sample is read" {
  // The second voltage fits E, which the first would have chosen, but it's nearer to F sharp.
  var voice = Voice(settling_time: 0)
  expect voice.play_clocked([1400], [0]) == [10]
  voice.change_key(key_of_g)
  expect voice.play_clocked([1419], [1]) == [6]
}

test "a tick's wait goes on when the note is lost" {
  var voice = Voice(settling_time: 2)
  expect voice.play_clocked([1400, 2000], [0, 1]) == [10, 10]
  voice.change_key(key_of_g)
  expect voice.play_clocked([2000, 2000], [0, 0]) == [5, 10]
  expect voice.triggers() == [0, 2, 3]
}

test "unplugging the clock drops its wait" {
  var voice = Voice(settling_time: 2)
  expect voice.play_clocked([1000, 2000], [0, 1]) == [7, 7]
  expect voice.play([2000, 2000, 2000]) == [7, 7, 14]
  expect voice.triggers() == [0, 4]
}

test "plugging in a clock drops the wait, even if it never ticks" {
  var voice = Voice(settling_time: 2)
  size = each(1, 16)
  expect voice.play([1000, 2000, 2000]) == [7, 7, 7]
  expect voice.play_clocked(List.filled(size, 2000), List.filled(size, 0)) == List.filled(size, 7)
  expect voice.play([2000, 2000, 2000]) == [7, 7, 14]
}

test "the clock counts as low during samples that have none" {
  var voice = Voice(settling_time: 0)
  expect voice.play_clocked([1000], [1]) == [7]
  expect voice.play([1000]) == [7]
  expect voice.play_clocked([2000], [1]) == [14]
}

test "an empty block of the other kind keeps the wait and the clock" {
  var voice = Voice(settling_time: 1)
  expect voice.play([1000, 2000]) == [7, 7]
  expect voice.play_clocked([], []).is_empty()
  expect voice.play([2000]) == [14]

  expect voice.play_clocked([1000], [1]) == [14]
  voice.quantizer.settling_time = each(0, 1)
  expect voice.play([]).is_empty()
  expect voice.play_clocked([1000, 2000, 2000], [1, 1, 1]) == [7, 7, 7]
}

test "a tick and its wait may fall in any lane" {
  // That's three rows and five more samples. Each sample is an octave from the one before it.
  size = 53
  settling_time = each(0, 1, 15, 16, 17, 32, 33)
  var voice = Voice(settling_time)
  for tick in 1..size - settling_time {
    expect voice.play(List.filled(settling_time + 1, 0)).last() == 0
    samples = List.filled_by(size, at => 1000 + 1000 * (at % 9))
    read = tick + settling_time
    expect voice.play_clocked(samples, List.filled_by(size, at => Int(at >= tick)))
      == List.filled_by(size, at => if at < read { 0 } else { 7 + 7 * (read % 9) })
  }
}

test "waits and clocks match the plain version, however the stream is split" (seed: u64) {
  (actual, expected) = compare.run_both(seed, [:waits])
  expect actual == expected
}

test "a glitch that's no longer than the settling time is never heard" (seed: u64) {
  var rng = random.new(seed)
  settling_time = rng.between(0, 40)
  var voice = Voice(settling_time), samples: List<Int> = [1000]
  for _ in 0..8 {
    samples.grow_by(generate.near_ends(edit rng, 0, settling_time), rng.between(-1000, 11_000))
    samples.grow_by(generate.near_ends(edit rng, 1, 20), rng.between(954, 1088))
  }

  expect voice.play(samples) == List.filled(samples.size, 7)

  // One more sample is enough to change the note.
  expect voice.play(List.filled(settling_time + 1, 2000)) == List.filled(settling_time, 7) + [14]
}

test "noise between the samples that a clock reads is never heard" (seed: u64) {
  var rng = random.new(seed)
  (settling_time, first_key) = (rng.between(0, 20), rng.below(12))
  period = settling_time + rng.between(2, 30)
  var voice = Voice(settling_time)

  // Each step is read once. The key changes after it's read, and before the step is over.
  for step in 0..6 {
    wanted = rng.between(0, 10_000)
    var steady = copy voice
    var samples = List.filled_by(period, _ => rng.between(-1000, 11_000))
    samples[settling_time] = wanted
    if step == 0 { samples[0] = wanted }
    clock = List.filled_by(period, at => Int(at == 0))
    cut = rng.between(settling_time + 1, period)
    expect voice.play_clocked(samples[..cut], clock[..cut])
      == steady.play_clocked(List.filled(cut, wanted), clock[..cut])

    root = (first_key + step) * 83_333
    voice.change_key(root)
    steady.change_key(root)
    expect voice.play_clocked(samples[cut..], clock[cut..])
      == steady.play_clocked(List.filled(period - cut, wanted), clock[cut..])
    expect voice.frames == steady.frames
  }
}

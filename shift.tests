import ./checks/voice { Voice, key_of_c, key_of_g, major, readings }
import ./quantizer { Calibration, Quantizer, Scale }

fn shifted_voice(shift: Shift) -> Voice {
  var voice = Voice(settling_time: 0)
  voice.quantizer.shift = shift
  voice
}

test "a shift of 2 plays thirds, in key" {
  var voice = shifted_voice(2)
  expect voice.play([1000, 1170, 1330, 1330]) == [9, 10, 11, 11]
  expect voice.triggers() == [0, 1, 2]
  expect voice.codes() == [8771, 9314, 10_401, 10_401]
}

test "a negative shift plays lower notes" {
  var voice = shifted_voice(-7)
  expect voice.play([2000, 2170]) == [7, 8]
  voice.quantizer.shift = -1
  expect voice.play([2000]) == [13]
  expect voice.triggers() == [0, 1, 2]
  expect voice.codes() == [6598, 7684, 12_574]
}

test "the boundaries stay where they were" {
  var voice = shifted_voice(1)
  expect voice.play([1330, 1378, 1381, 1372, 1369]) == [10, 10, 11, 11, 10]
  expect voice.triggers() == [0, 2, 4]
}

test "turning the knob inside the dead band keeps the chosen note" {
  var voice = shifted_voice(0)
  expect voice.play([1000, 1085]) == [7, 7]
  voice.quantizer.shift = 2
  expect voice.play([1085]) == [9]
  voice.quantizer.shift = 5
  expect voice.play([]).is_empty()
  voice.quantizer.shift = 2
  expect voice.play([1085]) == [9]
  voice.quantizer.shift = 0
  expect voice.play([1085]) == [7]
  expect voice.triggers() == [0, 2, 4]
}

test "a shift applies during a wait, and leaves it as it is" {
  var voice = Voice(settling_time: 2)
  expect voice.play([1000, 1580]) == [7, 7]
  voice.quantizer.shift = 1
  expect voice.play([1580, 1580, 1580]) == [8, 12, 12]
  expect voice.triggers() == [0, 2, 3]
}

test "a shift applies between ticks" {
  var voice = shifted_voice(0)
  expect voice.play_clocked([1000, 1750], [1, 0]) == [7, 7]
  voice.quantizer.shift = 2
  expect voice.play_clocked([1750, 1750], [0, 1]) == [9, 14]
  expect voice.triggers() == [0, 2, 3]
}

test "a change of key keeps the shift" {
  var voice = shifted_voice(2)
  expect voice.play([1330]) == [11]
  voice.change_key(key_of_g)
  expect voice.play([1330, 1170]) == [7, 6]
  expect voice.triggers() == [0, 2]
  expect voice.codes() == [10_401, 10_401, 9858]
}

test "a shift counts the steps of a scale with another period" {
  var voice = shifted_voice(13)
  voice.change_scale(Scale.equal_steps(13, period: 3.0))
  expect voice.play([1000, 1100]) == [21, 22]
  expect voice.triggers() == [0, 1]
  expect voice.codes() == [16_771, 17_565]
}

test "the shift is from -10,000 to 10,000, and 0 unless it's given" {
  tuning = Tuning(major(key_of_c), Calibration(readings))
  expect Quantizer(tuning, 5000).shift == 0
  expect Quantizer(tuning, 5000, shift: -3).shift == -3
  expect [-10_001, -10_000, 10_000, 10_001].map(steps => Shift.of(steps) is not none)
    == [false, true, true, false]
}

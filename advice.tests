// Follows the advice in README.md, to see that it does what it says.

import ./checks/voice { Voice }
import ./quantizer { SettlingTime }

// This is the rule under "Choosing a settling time". Keep the two the same.
fn advised_time(time_constant: F64) -> SettlingTime {
  (2.0 * time_constant).ceil().to_int() else panic("it's finite")
}

// What a one-pole filter makes of a leap, to the nearest microvolt.
fn smoothed_leap(from: Int, to: Int, time_constant: F64, size: Size) -> List<i32> {
  List.filled_by(size, time => {
    microvolts = F64(to) - F64(to - from) * (-F64(time) / time_constant).exp()
    i32(microvolts.round().to_int() else panic("it's finite"))
  })
}

test "a leap that ends just past a boundary lingers on the note before it" {
  (settling_time, triggers, notes): (Int, List<Int>, List<Int>) =
    each((96, [0, 147, 272], [7, 9, 10]), (192, [0, 368], [7, 10]))
  var voice = Voice(settling_time)
  heard = voice.play_microvolts(smoothed_leap(1_000_000, 1_390_000, 48.0, 1000))
  expect voice.triggers() == triggers
  expect triggers.map(at => heard[at]) == notes
}

test "with the advised settling time, that leap only triggers its last note" {
  var voice = Voice(advised_time(48.0))
  heard = voice.play_microvolts(smoothed_leap(1_000_000, 1_390_000, 48.0, 1000))
  expect voice.triggers().map(at => heard[at]) == [7, 10]
}

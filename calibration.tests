import random { Rng }

import ./voltage { max_microvolts }

fn measured(readings: [(Code, Int)]) -> Calibration {
  Calibration.new(readings.map(((code, microvolts)) => Reading { code, microvolts }))
}

test "a voltage is corrected by the readings on either side of it" {
  output = measured([(100, 0), (500, 1_000_000), (1000, 2_000_000)])
  expect output.code(0) == 100
  expect output.code(500_000) == 300
  expect output.code(1_000_000) == 500
  expect output.code(1_500_000) == 750
  expect output.code(2_000_000) == 1000
}

test "nothing is extrapolated" {
  output = measured([(0, 3000), (4095, 9_990_000)])
  expect output.code(each(2999, 9_990_001, Int.min_value(), Int.max_value())) is none
}

test "a tie goes to the higher code, on an inverting output too" {
  rising = measured([(0, 0), (1, 10)])
  expect rising.code(4) == 0 and rising.code(5) == 1

  inverting = measured([(0, 10), (1, 0)])
  expect inverting.code(5) == 1 and inverting.code(6) == 0
}

test "readings may be unsorted or repeated" {
  output = measured([(20, 500), (0, -100), (10, 100), (20, 500)])
  expect (output.lowest(), output.highest()) == (-100, 500)
  expect output.code(300) == 15
}

test "one reading isn't enough, however often it's given" {
  expect measured(List.filled(each(0..3), (i32(1), 5))) fails :too_few_readings
}

test "an output that clips, turns back or has two voltages for a code is refused" {
  last = each((i32(20), 100), (i32(20), 90), (i32(10), 110))
  expect measured([(0, 0), (10, 100), last]) fails :not_monotonic(_, _)
}

test "the widest codes and voltages don't overflow" {
  (low, high) = each((i32.min_value(), i32.max_value()), (i32.max_value(), i32.min_value()))
  output = measured([(low, -max_microvolts), (high, max_microvolts)])
  expect output.code(-max_microvolts) == low
  expect output.code(0) == 0
  expect output.code(max_microvolts) == high
}

fn verdict(readings: [(Code, Int)]) -> Text {
  _ = measured(readings) catch error { return "{error}" }
  "accepted"
}

test "a refusal says which readings to measure again" {
  expect verdict([(0, 0), (4000, 5_000_000), (4095, 5_000_000)])
    == "the output stalls or turns back between codes 4000 and 4095"
}

// Returns the two readings that a refusal names, or none if they're accepted.
fn named(readings: [(Code, Int)]) -> ((Code, Int), (Code, Int))? {
  _ = measured(readings) catch :not_monotonic(a, b) {
    return ((a.code, a.microvolts), (b.code, b.microvolts))
  }

  none
}

test "a wrong sign at either end doesn't get two good readings blamed" {
  middle: List<(Code, Int)> = [(1000, -2_500_000), (2000, 0), (3000, 2_500_000)]
  expect named(middle + [(0, 5_010_000), (4000, 4_990_000)]) == ((0, 5_010_000), (1000, -2_500_000))
  expect named(middle + [(0, -4_990_000), (4000, -5_010_000)])
    == ((3000, 2_500_000), (4000, -5_010_000))
}

test "an output that's measured twice is refused for the first code that drifted" {
  first: List<(Code, Int)> = [(0, 5_000_000), (2048, 0), (4095, -5_000_000)]
  second: List<(Code, Int)> = [(0, 5_000_000), (2048, 100), (4095, -4_999_900)]
  readings = each(first + second, second + first)
  expect named(each(readings, readings.reversed())) == ((2048, 0), (2048, 100))
}

test "of a code's three voltages, a refusal names the lowest and then the highest" {
  first: List<(Code, Int)> = [(0, 0), (2048, 2_500_200), (4095, 5_000_200)]
  second: List<(Code, Int)> = [(0, 0), (2048, 2_500_100), (4095, 5_000_100)]
  third: List<(Code, Int)> = [(0, 0), (2048, 2_500_000), (4095, 5_000_000)]
  expect named(first + second + third) == ((2048, 2_500_000), (2048, 2_500_200))
}

test "a lost sign is named, even if it's repeated" {
  last: List<(Code, Int)> = [(4095, 5_000_000), (4095, -5_000_000), (4095, 5_000_000)]
  expect named([(0, 5_000_000), (2048, 0)] + last) == ((4095, -5_000_000), (4095, 5_000_000))
}

test "a refusal gives a code that has two voltages, and both of them" {
  expect verdict([(0, 5_000_000), (2048, 100), (2048, 0)])
    == "code 2048 was measured at both 0 and 100 microvolts"
}

// Gives each reading from one to four times, in any order.
fn repeated(edit rng: Rng, readings: [(Code, Int)]) -> List<(Code, Int)> {
  var all = List<(Code, Int)>()
  for reading in readings { all.grow_by(rng.between(1, 4), reading) }
  rng.shuffle(edit all)
  all
}

// With only three readings, there's no telling which one is wrong.
test "among four or more readings, a refusal names the wrong one and its neighbor" (seed: u64) {
  var rng = random.new(seed), microvolts = 0
  (direction, is_second_try) = (each(1, -1), each(false, true))
  fewest = if is_second_try { 3 } else { 4 }
  var readings = List<(Code, Int)>()
  for step in 0..each(fewest, rng.between(4, 12)) {
    microvolts += direction * rng.between(1, 10)
    readings.push((i32(100 * step - 500), microvolts))
  }

  // The misreading takes a good one's place, or is a second try at its code.
  wrong = rng.below(readings.size)
  misreading = (readings[wrong].0, rng.between(-130, 130))
  if is_second_try { readings.push(misreading) } else { readings[wrong] = misreading }

  rng.shuffle(edit readings)
  if named(each(readings, repeated(edit rng, readings))) is some((first, second)) {
    expect misreading == first or misreading == second
    expect second.0 - first.0 == 0 or second.0 - first.0 == 100
  }
}

test "repeats and order never change the answer, however many readings are wrong" (seed: u64) {
  var rng = random.new(seed)
  readings = List.filled_by(rng.between(1, 6), _ => (i32(rng.below(8)), rng.between(-4, 4)))
  again = repeated(edit rng, readings)
  expect verdict(again) == verdict(readings)
  if readings.any(reading => reading != readings[0]) { expect named(again) == named(readings) }
}

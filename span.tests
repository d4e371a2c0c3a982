// A tuning that's given the input's span, and so has notes that can be chosen but not heard.

import random

import ./checks/compare
import ./checks/generate { Feature }
import ./checks/voice { Voice, key_of_c, key_of_g, readings_between }
import ./quantizer { Calibration, InputSpan, Scale, Tuning }

// The C at 0 V is just out of range, so C major's notes 1 to 70 can be heard.
const from_3_millivolts = readings_between(3000, 10_040_000)

// A test that calls this runs once for each order of the span's ends.
fn wide_span() -> InputSpan { each((-5_000_000, 12_000_000), (12_000_000, -5_000_000)) }

test "a third is counted from a note that's just out of range" {
  var voice = Voice(shift: 2, output: from_3_millivolts, input_span: wide_span())
  expect voice.play([0, 170, 330]) == [2, 3, 4]
  expect voice.triggers() == [0, 1, 2]
  expect voice.codes() == [2157, 2701, 3789]
}

test "with no span, it's counted from the lowest note in range" {
  var voice = Voice(shift: 2, output: from_3_millivolts)
  expect voice.play([0, 170, 330]) == [3, 3, 4]
  expect voice.triggers() == [0, 2]
}

test "a shift brings a melody up into range" {
  var voice = Voice(shift: 14, output: from_3_millivolts, input_span: wide_span())
  expect voice.play([-1000, -830, -670]) == [7, 8, 9]
  expect voice.triggers() == [0, 1, 2]
}

test "a shift brings a melody down into range, from as far as the span goes" {
  var voice = Voice(shift: -21, output: from_3_millivolts, input_span: wide_span())
  expect voice.play([10_170, 11_000, 12_000, 13_000]) == [50, 56, 63, 63]
  expect voice.triggers() == [0, 1, 2]
}

test "steps that fall short of the range play the note at that end" {
  var voice = Voice(shift: 2, output: from_3_millivolts, input_span: wide_span())
  expect voice.play([-1000, -670, -80, 0]) == [1, 1, 1, 2]
  expect voice.triggers() == [0, 3]
  expect voice.codes() == [1069, 1069, 1069, 2157]
}

test "a note that can't be heard is still chosen and held, with a shift of 0" {
  var voice = Voice(output: from_3_millivolts, input_span: wide_span())
  expect voice.play([0, 86, -80, 86]) == [1, 1, 1, 1]
  voice.quantizer.shift = 2
  expect voice.play([86, 80, 78]) == [3, 3, 2]
  expect voice.triggers() == [0, 4, 6]
}

test "a new key keeps a chosen note that's out of range, if it has the span too" {
  (has_span, note, code, triggers): (Bool, Int, Int, List<Int>) =
    each((true, -2, 2157, [0]), (false, -1, 3245, [0, 2]))
  var voice = Voice(shift: 2, output: from_3_millivolts, input_span: wide_span())
  expect voice.play([0, 86]) == [2, 2]
  if not has_span { voice.input_span = none }
  voice.change_key(key_of_g)
  expect voice.play([86]) == [note]
  expect voice.codes() == [2157, 2157, code]
  expect voice.triggers() == triggers
}

test "a wait and a clock go by the notes that can't be heard" {
  // The C and B below the range both play D, but moving between them begins a fresh wait.
  var voice = Voice(output: from_3_millivolts, input_span: wide_span())
  voice.quantizer.settling_time = 1
  expect voice.play([1000, 0, -80, 0, 0]) == [7, 7, 7, 7, 1]
  expect voice.play_clocked([0, -1000, 0], [1, 0, 0]) == [1, 1, 1]
  voice.quantizer.shift = 9
  expect voice.play_clocked([0], [0]) == [2]
  expect voice.triggers() == [0, 4, 8]
}

test "a note that a narrower span loses between two ticks doesn't come back with the wider one" {
  var voice = Voice(shift: 21, input_span: (-5_000_000, 12_000_000))
  expect voice.play_clocked([-2000], [1]) == [7]
  voice.input_span = (-1_100_000, 12_000_000)
  voice.change_key(key_of_c)
  expect voice.play_clocked([3000], [0]) == [13]
  voice.input_span = (-5_000_000, 12_000_000)
  voice.change_key(key_of_c)
  expect voice.play_clocked([3000, 3000], [0, 1]) == [13, 42]
  expect voice.triggers() == [0, 1, 3]
}

test "an inverting output with only two notes stops at each of them" {
  inverting = readings_between(1_100_000, 900_000, top_code: 4095)
  var voice = Voice(shift: 3, output: inverting, input_span: (-5_000_000, 12_000_000))
  expect voice.play([1000, -5000, 12_000]) == [7, 6, 7]
  expect voice.codes() == [2048, 3754, 2048]
  expect voice.triggers() == [0, 1, 2]
}

test "giving or dropping a span doesn't retrigger the note at the end of the range" {
  var voice = Voice(output: from_3_millivolts)
  steady = List.filled(each(1, 40), -1000)
  for has_span in [false, true, false, true] {
    voice.input_span = if has_span { (-5_000_000, 12_000_000) } else { none }
    voice.change_key(key_of_c)
    expect voice.play(steady) == List.filled(steady.size, 1)
  }

  expect voice.triggers() == [0]
}

test "a trigger goes by the nearest playable note, even if another is nearer" {
  // The pitch last heard is 2,999 microvolts, which the new output misses by one.
  var voice = Voice(input_span: (-5_000_000, 12_000_000))
  voice.change_scale(Scale([2999]))
  expect voice.play([3]) == [0]

  (above, trigger) = each((3001, false), (3002, true))
  voice.output = from_3_millivolts
  voice.change_scale(Scale([2999, above]))
  expect voice.play([3]) == [1]
  expect voice.frames[1].trigger == trigger
}

test "a span may be as wide as the readings can" {
  span = (1_000_000_000, -1_000_000_000)
  var voice = Voice(shift: 7007, output: from_3_millivolts, input_span: span)
  expect voice.play([-2_000_000, -999_830, 2_000_000]) == [7, 8, 70]
  voice.quantizer.shift = -6993
  expect voice.play([2_000_000, 999_920, -2_000_000]) == [7, 6, 1]
}

test "spans match the plain version, however the stream is split" (seed: u64) {
  features: List<Feature> =
    each([:spans], [:shifts, :spans], [:waits, :spans], [:waits, :shifts, :spans])
  (actual, expected) = compare.run_both(seed, features)
  expect actual == expected
}

test "I hear what an output as wide as my input would play, as far as mine goes" (seed: u64) {
  var rng = random.new(seed)
  (low, high) = (rng.between(-1_000_000, 1_000_000), rng.between(1_200_000, 3_000_000))
  span = (rng.between(-3_000_000, 5_000_000), rng.between(-3_000_000, 5_000_000))
  var voice = Voice(rng.between(0, 2), output: readings_between(low, high), input_span: span)
  var wide = copy voice
  wide.output = readings_between(min(low, min(span.0, span.1)), max(high, max(span.0, span.1)))
  wide.input_span = none

  for _ in 0..6 {
    (root, shift) = (rng.below(12) * 83_333, generate.shift(edit rng))
    voice.change_key(root)
    wide.change_key(root)
    (voice.quantizer.shift, wide.quantizer.shift) = (shift, shift)

    semitone = rng.between(-48, 60)
    samples = generate.wobble_above(edit rng, semitone)
    levels = generate.clock(edit rng, samples.size)
    clock: [Bool]? = if rng.chance(0.5) { levels[..] } else { none }

    in_range = Tuning(voice.scale, Calibration(voice.output))
    (lowest, highest) =
      (Int(in_range.lowest_note), in_range.lowest_note + in_range.pitches.size - 1)
    expect voice.play(samples, clock)
      == wide.play(samples, clock).map(note => note.clamp(lowest, highest))
  }
}

// Follows the advice in README.md, to see that it does what it says.

import random

import ./checks/compare
import ./checks/generate
import ./checks/voice { Voice, key_of_c, major, readings_between, ten_volt_tuning }
import ./quantizer { InputSpan, Quantizer, Reading, Scale, SettlingTime }

const whole_tone = 166_667

// This is the rule under "Waiting for the voltage to settle". Keep the two the same.
fn advised_time(time_constant: F64, largest_step: Int, dead_band: Int, noise: Int) -> SettlingTime {
  time_constants = (F64(largest_step + dead_band) / F64(dead_band - noise)).ln()
  (time_constants * time_constant).ceil().to_int() else panic("it's finite")
}

// What a one-pole filter makes of a leap, to the nearest microvolt.
fn smoothed_leap(from: Int, to: Int, time_constant: F64, size: Size) -> List<i32> {
  List.filled_by(size, time => {
    microvolts = F64(to) - F64(to - from) * (-F64(time) / time_constant).exp()
    i32(microvolts.round().to_int() else panic("it's finite"))
  })
}

test "a leap that ends just past a boundary lingers on the note before it" {
  (settling_time, triggers, notes): (Int, List<Int>, List<Int>) =
    each((96, [0, 147, 272], [7, 9, 10]), (192, [0, 368], [7, 10]))
  var voice = Voice(settling_time)
  heard = voice.play_microvolts(smoothed_leap(1_000_000, 1_390_000, 48.0, 1000))
  expect voice.triggers() == triggers
  expect triggers.map(at => heard[at]) == notes
}

test "with the advised settling time, that leap only triggers its last note" {
  var voice = Voice(advised_time(48.0, whole_tone, dead_band: 5000, noise: 0))
  heard = voice.play_microvolts(smoothed_leap(1_000_000, 1_390_000, 48.0, 1000))
  expect voice.triggers().map(at => heard[at]) == [7, 10]
}

test "with the advised settling time, a leap triggers at most once, wherever it ends" (seed: u64) {
  var rng = random.new(seed)
  scale = each(major(key_of_c), Scale.equal_steps(12), generate.scale_with(edit rng, 5, 1_000_000))
  tuning = ten_volt_tuning(scale)
  pitches = tuning.pitches
  steps = List.filled_by(pitches.size - 1, at => Int(pitches[at + 1] - pitches[at]))
  smallest_step = steps.min() else panic("10 V has ten repeats")
  largest_step = steps.max() else panic("10 V has ten repeats")

  // Such a scale has no room for a dead band that the advice allows.
  if smallest_step < 4 { return }

  // The noise is from peak to peak, and rounding the leap adds a microvolt to it.
  dead_band = generate.near_ends(edit rng, 2, smallest_step / 2)
  noise = rng.below(2) * rng.below(dead_band - 1)
  time_constant = 1.0 + 11.0 * rng.float()
  settling_time = advised_time(time_constant, largest_step, dead_band, noise + 1)

  // The worst leaps end just beyond a boundary's dead band.
  below = rng.below(steps.size)
  boundary = pitches[below] + steps[below] / 2
  reach = dead_band + rng.between(-noise, 2)
  ends = [boundary - reach, boundary + reach, rng.between(-1_000_000, 11_000_000)]
  (from, to) = (rng.between(-1_000_000, 11_000_000), ends[rng.below(3)])
  leap = smoothed_leap(from, to, time_constant, 250 + 2 * settling_time)
  samples = leap.map(sample => i32(sample + generate.near_ends(edit rng, 0, noise)))

  // The stream's first sample triggers too.
  var quantizer = Quantizer(tuning, dead_band, settling_time)
  frames = compare.run_in_blocks(edit quantizer, samples, [samples.size])
  expect frames.count(frame => frame.trigger) <= 2

  // No note is nearer than the last one heard, but for the dead band and the noise.
  last = scale.pitch(i32(frames[frames.size - 1].note))
  expect pitches.all(pitch => (last - to).abs() <= (pitch - to).abs() + 2 * (dead_band + noise))
}

test "four time constants aren't enough with a dead band of 1 mV" {
  // This ends just beyond the dead band above D.
  advised = advised_time(48.0, whole_tone, dead_band: 1000, noise: 0)
  (settling_time, notes): (Int, List<Int>) = each((4 * 48, [7, 8, 9]), (advised, [7, 9]))
  var voice = Voice(settling_time)
  voice.quantizer.dead_band = 1000
  heard = voice.play_microvolts(smoothed_leap(1_000_000, 1_251_100, 48.0, 1000))
  expect voice.triggers().map(at => heard[at]) == notes
}

test "a voltage that ripples beyond the dead band never settles, until that's widened" {
  // This is a square wave of 1 kHz, around the boundary between E and F.
  ripple = List.filled_by(960, at => if at % 48 < 24 { 2381 } else { 2369 })
  var voice = Voice(settling_time: 96)
  expect voice.play([1000] + ripple) == List.filled(961, 7)
  voice.quantizer.dead_band = 12_000
  expect voice.play(ripple).last() == 16
  expect voice.triggers().size == 2
}

test "a dropped digit that keeps the direction is accepted, and puts notes out of tune" {
  misread = [
    Reading { code: 0, microvolts: -12_000 },
    Reading { code: 2048, microvolts: 250_700 },
    Reading { code: 4095, microvolts: 4_991_000 },
  ]

  var voice = Voice(output: misread)
  expect voice.play([1000]) == [7]
  expect voice.codes() == [2372]
  expect voice.triggers() == [0]
}

test "a last degree that's rounded differently from the period adds a note" {
  scale = Scale.from_cents([0.0, 146.3, 292.61, 1901.96], period: 1901.955)
  expect scale.degrees == [0, 4, 121_917, 243_842]

  var voice = Voice(shift: 1)
  voice.change_scale(scale)
  expect voice.play([0, 122]) == [1, 3]
  expect voice.codes() == [78, 1668]
  expect voice.triggers() == [0, 1]
}

test "a black key's note depends on the note before it" {
  var voice = Voice()
  expect voice.play([1167, 1250, 1333, 1250]) == [8, 8, 9, 9]
  expect voice.triggers() == [0, 2]
}

// This is rounded down, which puts the key's C a microvolt flat.
const key_of_f = 416_666

test "a new key loses a C that it puts just out of range, with or without a span" {
  span: InputSpan? = each(none, (-5_000_000, 12_000_000))
  var voice = Voice(output: readings_between(0, 10_000_000), input_span: span)
  expect voice.play([0]) == [0]
  voice.change_key(key_of_f)
  expect voice.play([0]) == [-2]
  expect voice.scale.pitch(-2) == 166_666 and voice.triggers() == [0, 1]
}

test "2 microvolts to spare keep the C at either end, however a root is rounded" {
  semitones = each(0, 1, 3, 5, 7, 8, 10)
  var voice = Voice(output: readings_between(-2, 10_000_002))
  steady = [each(0, 10_000)]
  _ = voice.play(steady)
  voice.change_key(
    each((semitones * 1_000_000).floor_div(12), (semitones * 1_000_000).ceil_div(12))
  )
  _ = voice.play(steady)
  expect voice.triggers() == [0]
}

test "a span's ends need the same room, for a note that's shifted into range" {
  (margin, triggers): (Int, List<Int>) = each((0, [0, 1]), (2, [0]))
  var voice = Voice(shift: 14, input_span: (-1_000_000 - margin, 0))
  expect voice.play([-1000]) == [7]
  voice.change_key(key_of_f)
  _ = voice.play([-1000])
  expect voice.triggers() == triggers
}

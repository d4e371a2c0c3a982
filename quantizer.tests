import random { Rng }

import ./checks/compare
import ./checks/generate
import ./checks/plain { Frame }
import ./checks/voice { key_of_c, key_of_g, major, readings_between, ten_volt_tuning }
import ./voltage { max_microvolts }

// The output runs from -1,000 to 1,000 microvolts, and has a code for every ten.
fn small_tuning(degrees: [Int]) -> Tuning {
  Tuning(Scale(degrees, period: 300), Calibration(readings_between(-1000, 1000, top_code: 200)))
}

// Note n is at 100 * n microvolts.
fn even_steps(dead_band: DeadBand) -> Quantizer {
  Quantizer(small_tuning([0, 100, 200]), dead_band)
}

fn Quantizer.frames(edit self, samples: [i32]) -> List<Frame> {
  compare.run_in_blocks(edit self, samples, [samples.size])
}

fn Quantizer.notes(edit self, samples: [i32]) -> List<Int> {
  @frames(samples).map(frame => frame.note)
}

test "each sample gets the nearest note, its code, and a trigger if it's new" {
  var quantizer = even_steps(0)
  expect quantizer.frames([10, 40, 260, -120]) == [
    Frame { note: 0, code: 100, trigger: true },
    Frame { note: 0, code: 100, trigger: false },
    Frame { note: 3, code: 130, trigger: true },
    Frame { note: -1, code: 90, trigger: true },
  ]
}

test "a tie goes to the lower note" {
  var quantizer = even_steps(0)
  expect quantizer.notes([50, 51, -50, -49, 250, 251]) == [0, 1, -1, 0, 2, 3]
}

test "a note is held to the end of the dead band, and no further" {
  var quantizer = even_steps(10)
  expect quantizer.notes([0, 60, 61, 41, 40]) == [0, 0, 1, 1, 0]
}

test "a leap lands on the nearest note, even inside a dead band" {
  var quantizer = even_steps(10)
  expect quantizer.notes([0, 351, 50]) == [0, 4, 0]
}

test "a dead band may be wider than a step, and may be changed" {
  var quantizer = even_steps(200)
  expect quantizer.notes([0, 100, 250, 251, 51]) == [0, 0, 0, 3, 3]
  quantizer.dead_band = 0
  expect quantizer.notes([51]) == [1]
}

test "a narrower dead band ends a hold at once, in a block of any size" {
  var quantizer = even_steps(10)
  expect quantizer.notes([0, 55]) == [0, 0]
  quantizer.dead_band = 4
  size = each(1, 8, 16, 40)
  expect quantizer.notes(List.filled(size, i32(55))) == List.filled(size, 1)
}

test "a voltage beyond the range gets the note at that end" {
  var quantizer = even_steps(each(0, 1_000_000_000))
  expect quantizer.notes([0, i32.max_value(), i32.min_value()]) == [0, 10, -10]
}

test "a hold may begin and end in any lane, at every width" {
  // That's a row of 32, one of 16, one of 8 and three more samples.
  size = 59
  dead_band = each(10, 60)
  for start in 1..size {
    for end in start + 1..=size {
      // Both 155 and 245 are nearest to note 2, but 155 is inside note 1's dead band.
      samples =
        List.filled_by(size, at => i32(if at < start { 100 } else if at < end { 155 } else { 245 }))
      var quantizer = even_steps(dead_band)
      frames = quantizer.frames(samples)
      expect frames.map(frame => frame.note) == List.filled_by(size, at => 1 + Int(at >= end))
      expect frames.map(frame => frame.trigger) == List.filled_by(size, at => at == 0 or at == end)
    }
  }
}

test "a fifth that's also given as a twelfth is one note, with one trigger" {
  var quantizer = Quantizer(ten_volt_tuning(Scale.from_cents([0.0, 701.955, 1901.955])), 5000)
  expect quantizer.frames([570_000, 600_000])
    == [Frame { note: 1, code: 3892, trigger: true }, Frame { note: 1, code: 3892, trigger: false }]
}

test "an empty block doesn't use up the first trigger" {
  var quantizer = even_steps(10)
  expect quantizer.frames([]).is_empty()
  expect quantizer.frames([0])[0].trigger
}

test "a note that leaves the scale is dropped at once, whatever the dead band" {
  var quantizer = even_steps(500)
  expect quantizer.notes([110]) == [1]
  _ = quantizer.retune(small_tuning([0, 200]))
  expect quantizer.frames([110]) == [Frame { note: 1, code: 120, trigger: true }]
}

test "a pitch that's in both scales is still held, under its new number" {
  var quantizer = even_steps(10)
  expect quantizer.notes([200]) == [2]
  previous = quantizer.retune(small_tuning([0, 200]))
  expect quantizer.frames([255]) == [Frame { note: 1, code: 120, trigger: false }]
  expect previous.pitch(1) == 100
}

test "changing the scale and back between two samples fires no trigger" {
  var quantizer = even_steps(10)
  expect quantizer.notes([100]) == [1]
  previous = quantizer.retune(small_tuning([0, 200]))
  expect quantizer.frames([]).is_empty()
  _ = quantizer.retune(previous)
  expect quantizer.frames([155]) == [Frame { note: 1, code: 110, trigger: false }]
}

const major_semitones = [0, 2, 4, 5, 7, 9, 11]

// Rounds to the nearest microvolt.
fn semitone_pitch(semitone: Int) -> Int { (semitone * 1_000_000 + 6) / 12 }

fn octaves_at(root: Microvolts) -> Tuning { ten_volt_tuning(Scale([0], 1_000_000, root)) }

test "a steady D isn't retriggered by changing from C major to G major, or back" {
  var quantizer = Quantizer(ten_volt_tuning(major(key_of_c)), 5000)
  expect quantizer.frames([1_166_667]) == [Frame { note: 8, code: 7684, trigger: true }]
  _ = quantizer.retune(ten_volt_tuning(major(key_of_g)))
  expect quantizer.frames([1_166_667]) == [Frame { note: 4, code: 7684, trigger: false }]
  _ = quantizer.retune(ten_volt_tuning(major(key_of_c)))
  expect quantizer.frames([1_166_667]) == [Frame { note: 8, code: 7684, trigger: false }]
}

test "a shared note is held to the end of its dead band in the new key" {
  var quantizer = Quantizer(ten_volt_tuning(major(key_of_c)), 5000)
  expect quantizer.notes([1_166_667, 1_253_000]) == [8, 8]
  _ = quantizer.retune(ten_volt_tuning(major(key_of_g)))
  expect quantizer.frames([1_253_000, 1_254_999, 1_255_000]) == [
    Frame { note: 4, code: 7684, trigger: false },
    Frame { note: 4, code: 7684, trigger: false },
    Frame { note: 5, code: 8771, trigger: true },
  ]
}

test "a note that the new key lacks gives way to a new one" {
  var quantizer = Quantizer(ten_volt_tuning(major(key_of_c)), 5000)
  expect quantizer.frames([1_416_667]) == [Frame { note: 10, code: 9314, trigger: true }]
  _ = quantizer.retune(ten_volt_tuning(major(key_of_g)))
  expect quantizer.frames([1_416_667]) == [Frame { note: 6, code: 9858, trigger: true }]
}

test "no change between two major keys retriggers a note that they share" {
  var changes = 0
  for first in 0..12 {
    for second in 0..12 {
      for semitone in 12..24 {
        is_shared = [first, second].all(key => major_semitones.has((semitone - key) % 12))
        if first == second or not is_shared { continue }

        samples = [i32(semitone_pitch(semitone))]
        var quantizer = Quantizer(ten_volt_tuning(major(semitone_pitch(first))), 5000)
        expect quantizer.frames(samples)[0].trigger
        _ = quantizer.retune(ten_volt_tuning(major(semitone_pitch(second))))
        expect not quantizer.frames(samples)[0].trigger
        changes += 1
      }
    }
  }

  expect changes == 504
}

test "a note that moves by 2 microvolts is the same note, and by 3 is a new one" {
  (root, trigger) = each((2, false), (-2, false), (3, true), (-3, true))
  var quantizer = Quantizer(octaves_at(0), 5000)
  expect quantizer.notes([1_000_000]) == [1]
  _ = quantizer.retune(octaves_at(root))
  expect quantizer.frames([1_000_000]) == [Frame { note: 1, code: 6598, trigger }]
}

test "a whole-tone scale shares its notes with a major scale if they have the same period" {
  (whole_tone, trigger) =
    each((Scale.equal_steps(6), false), (Scale.from_cents([0.0], period: 200.0), true))
  var quantizer = Quantizer(ten_volt_tuning(major(key_of_c)), 5000)
  expect quantizer.notes([2_000_000]) == [14]
  _ = quantizer.retune(ten_volt_tuning(whole_tone))
  expect quantizer.frames([2_000_000]) == [Frame { note: 12, code: 13_117, trigger }]
}

test "a tuning that plays no sample doesn't move the note" {
  var quantizer = Quantizer(octaves_at(0), 5000)
  expect quantizer.notes([1_000_000]) == [1]
  _ = quantizer.retune(octaves_at(2))
  if each(false, true) { expect quantizer.frames([]).is_empty() }
  _ = quantizer.retune(octaves_at(4))
  expect quantizer.frames([1_000_000]) == [Frame { note: 1, code: 6598, trigger: true }]
}

test "each change is measured from the pitch that was last chosen" {
  var quantizer = Quantizer(octaves_at(0), 5000)
  expect quantizer.notes([1_000_000]) == [1]
  for root in [2, 4] {
    _ = quantizer.retune(octaves_at(root))
    expect quantizer.frames([1_000_000]) == [Frame { note: 1, code: 6598, trigger: false }]
  }
}

test "a note that moves a microvolt out of range isn't held" {
  output = Calibration(readings_between(0, 10_000_000, top_code: 10_000))
  var quantizer = Quantizer(Tuning(Scale([0]), output), 5000)
  expect quantizer.frames([0]) == [Frame { note: 0, code: 0, trigger: true }]
  _ = quantizer.retune(Tuning(Scale([0], root: -1), output))
  expect quantizer.frames([0]) == [Frame { note: 1, code: 1000, trigger: true }]
}

test "of two notes within 2 microvolts, the nearer is held, or else the lower" {
  (degrees, note) = each(([98, 101], 1), ([99, 102], 0), ([99, 101], 0), ([99, 100], 1))
  var quantizer = even_steps(10)
  expect quantizer.notes([105]) == [1]
  _ = quantizer.retune(small_tuning(degrees))
  expect quantizer.frames([105]) == [Frame { note, code: 110, trigger: false }]
}

test "moving to a note a microvolt away triggers, even just after a change" {
  var quantizer = even_steps(0)
  expect quantizer.notes([100]) == [1]
  _ = quantizer.retune(small_tuning([101, 102]))
  expect quantizer.frames([102, 101])
    == [Frame { note: 1, code: 110, trigger: true }, Frame { note: 0, code: 110, trigger: true }]
}

// Draws a key that has a given step of an equal temperament, and returns that step's note in it.
// The note is found by counting steps, so it doesn't depend on how any pitch is rounded.
fn key_with(edit rng: Rng, step: Int, steps: Int, period: F64) -> (Scale, Note) {
  root = rng.below(steps)
  degree = (step - root).floor_mod(steps)
  var degrees = List.filled_by(rng.below(24), _ => rng.below(steps)) + [degree]
  degrees.sort()
  degrees.dedup()

  step_cents = period / F64(steps)
  root_pitch = (F64(root) * step_cents * 1e6 / 1200.0).round().to_int() else panic("it's finite")
  scale = Scale.from_cents(degrees.map(other => F64(other) * step_cents), period, root_pitch)
  repeat = (step - root).floor_div(steps)
  (scale, i32(repeat * degrees.size + degrees.count(other => other < degree)))
}

test "in any temperament, a note is held through every key that has it" (seed: u64) {
  var rng = random.new(seed)
  period = if rng.chance(0.5) { 1200.0 } else { 700.0 + 1300.0 * rng.float() }
  steps = rng.between(1, if rng.chance(0.5) { 53 } else { 1200 })

  // This step's neighbors are in range too, whatever the key.
  step = rng.between(steps, 4 * steps)
  (first_key, first_note) = key_with(edit rng, step, steps, period)
  dead_band = generate.dead_band(edit rng, first_key)
  var quantizer = Quantizer(ten_volt_tuning(first_key), dead_band)
  expect quantizer.notes([i32(first_key.pitch(first_note))]) == [first_note]

  for _ in 0..8 {
    (key, note) = key_with(edit rng, step, steps, period)
    _ = quantizer.retune(ten_volt_tuning(key))

    low = (key.pitch(note - 1) + key.pitch(note)) / 2 + 1 - dead_band
    high = (key.pitch(note) + key.pitch(note + 1)) / 2 + dead_band
    samples = List.filled_by(rng.below(70), _ => i32(generate.near_ends(edit rng, low, high)))
    code = quantizer.tuning.codes[note - quantizer.tuning.lowest_note]
    for frame in quantizer.frames(samples) { expect frame == Frame { note, code, trigger: false } }
  }
}

test "it matches the plain version, however the stream is split" (seed: u64) {
  (actual, expected) = compare.run_both(seed, [])
  expect actual == expected
}

test "small scales match the plain version at every dead band" (seed: u64) {
  var rng = random.new(seed)
  period = rng.between(1, 40)
  scale = Scale(List.filled_by(rng.between(1, 4), _ => rng.below(period)), period)
  readings = readings_between(-period, period, top_code: 99)
  notes = plain.notes_within_reach(scale, readings)
  samples = List.filled_by(123, _ => i32(rng.between(-period - 3, period + 3)))

  for dead_band in 0..=period / 2 + 1 {
    var quantizer = Quantizer(Tuning(scale, Calibration(readings)), dead_band)
    var stream = plain.Stream {}
    expect quantizer.frames(samples) == plain.quantize(notes, u32(dead_band), edit stream, samples)
  }
}

test "the largest settings match the plain version" {
  period = each(max_microvolts, max_microvolts - 1, 666_666_667, 147_483_647, 147_483_648)
  degree_count = each(1, 2, 3)
  root = each(0, -max_microvolts, 1)
  scale = Scale(List.filled_by(degree_count, step => step * period / degree_count), period, root)
  readings = [
    Reading { code: i32.min_value(), microvolts: -max_microvolts },
    Reading { code: i32.max_value(), microvolts: max_microvolts },
  ]

  notes = plain.notes_within_reach(scale, readings)
  var samples: List<i32> = [i32.min_value(), i32.max_value()]
  for index, note in notes {
    halfway = i32((notes[max(index - 1, 0)].pitch + note.pitch) >> 1)
    samples.extend([halfway, halfway + 1, i32(note.pitch), i32.min_value(), i32.max_value()])
  }

  for dead_band in [0, 5000, max_microvolts] {
    var quantizer = Quantizer(Tuning(scale, Calibration(readings)), dead_band)
    var stream = plain.Stream {}
    expect quantizer.frames(samples) == plain.quantize(notes, u32(dead_band), edit stream, samples)
  }
}

test "a wobble within the dead band fires at most one trigger" (seed: u64) {
  var rng = random.new(seed)
  setup = generate.setup(edit rng)
  dead_band = generate.dead_band(edit rng, setup.scale)
  var quantizer = Quantizer(Tuning(setup.scale, Calibration(setup.readings)), dead_band)

  // Each wobble straddles a boundary, and starts with the note that the last one left.
  for _ in 0..8 {
    pitches = quantizer.tuning.pitches
    index = rng.below(pitches.size)
    boundary = (pitches[max(index - 1, 0)] + pitches[index]) / 2
    low = boundary - rng.between(0, dead_band)
    wobble = List.filled_by(70, _ => i32(generate.near_ends(edit rng, low, low + dead_band)))
    expect quantizer.frames(wobble).count(frame => frame.trigger) <= 1
  }
}

// Makes up cases for the tests, from a few microvolts wide to the largest that the types allow.

import random { Rng }

import ./plain { PlainNote }
import ../calibration { Reading }
import ../chatter { DeadBand }
import ../last_pass { Shift }
import ../scale { Scale }
import ../timing { SettlingTime }
import ../voltage { InputSpan, Microvolts, max_microvolts }

// A scale and an output. At least one note is in range.
pub data Setup { scale: Scale, readings: List<Reading>, input_span: InputSpan? = none }

// What a stream may have, besides changes of tuning and dead band. `waits` gives it settling times
// and clocks.
pub type Feature = waits | shifts | spans

// Some samples that are played with one tuning and one set of settings, in blocks of these sizes.
pub data Stretch {
  dead_band: DeadBand,
  settling_time: SettlingTime,
  // This is none if the shift stays as it was.
  new_shift: Shift?,
  samples: List<i32>,
  clock: List<Bool>?,
  sizes: List<Int>,
}

pub fn first_setup(edit rng: Rng, features: [Feature]) -> Setup {
  first = setup(edit rng)
  if features.has(:spans) { with_span(edit rng, first) } else { first }
}

pub fn changed_setup(edit rng: Rng, features: [Feature], take last: Setup) -> Setup {
  next = if rng.chance(0.5) { nudged(edit rng, last) } else { next_setup(edit rng, last) }
  if features.has(:spans) and rng.chance(0.5) { with_span(edit rng, next) } else { next }
}

// Makes a stream's next stretch. It often begins on the chosen note or goes on with a wait, and is
// sometimes only an empty block.
pub fn stretch(
  edit rng: Rng,
  features: [Feature],
  scale: Scale,
  notes: [PlainNote],
  so_far: plain.Stream,
) -> Stretch {
  band = dead_band(edit rng, scale)
  var samples = stream(edit rng, notes.map(note => note.pitch), band)
  if so_far.chosen is some(pitch) and rng.chance(0.5) { samples.insert(0, i32(pitch)) }
  if so_far.wait is some(wait) and rng.chance(0.7) {
    samples = List.filled(rng.below(40), wait.sample) + samples
  }

  if rng.chance(0.2) { samples.clear() }

  time = if features.has(:waits) { settling_time(edit rng) } else { 0 }
  levels = clock(edit rng, samples.size)
  Stretch {
    dead_band: band,
    settling_time: time,
    clock: if features.has(:waits) and rng.chance(0.5) { levels } else { none },
    new_shift: if features.has(:shifts) and rng.chance(0.5) { shift(edit rng) } else { none },
    sizes: block_sizes(edit rng, samples.size) + [0],
    samples,
  }
}

pub fn setup(edit rng: Rng) -> Setup {
  if rng.chance(0.15) { return widest_setup(edit rng) }

  // Tiny periods make ties and neighboring notes common.
  period = rng.between(1, one_of(edit rng, [4, 40, 1000, 2_000_000, max_microvolts]))
  degree_count = rng.between(1, one_of(edit rng, [2, 13, 13, 70, 300]))
  scale = scale_with(edit rng, degree_count, period)

  // The range is built around a note, and may be narrower than a repeat.
  anchor = near_ends(edit rng, period - max_microvolts, max_microvolts)
  degree = one_of(edit rng, scale.degrees)
  pitch = anchor - (anchor - scale.root - degree).floor_mod(period)
  reach = one_of(edit rng, [1, period / 3 + 1, period * (1 + 60 / degree_count)])
  lowest = max(pitch - rng.between(1, reach), -max_microvolts)
  highest = min(pitch + rng.between(0, reach), max_microvolts)
  Setup { scale, readings: readings(edit rng, lowest, highest) }
}

// An output of at least 1,000 V, with up to 500 notes. Cells drift furthest there, and a lane has
// the least room to spare.
fn widest_setup(edit rng: Rng) -> Setup {
  degree_count = rng.between(1, one_of(edit rng, [1, 2, 13, 70]))
  period = near_ends(edit rng, degree_count * 4_000_000, max_microvolts)
  scale = scale_with(edit rng, degree_count, period)
  lowest = near_ends(edit rng, -max_microvolts, -max_microvolts / 2)
  highest = near_ends(edit rng, max_microvolts / 2, max_microvolts)
  Setup { scale, readings: readings(edit rng, lowest, highest) }
}

// Makes a scale with any root, and at most this many degrees.
pub fn scale_with(edit rng: Rng, degree_count: Size, period: Size) -> Scale {
  degrees = random_degrees(edit rng, degree_count, period)
  Scale.new(degrees, period, near_ends(edit rng, -max_microvolts, max_microvolts))
}

// Half of the time, these are equal steps that have each been moved a little, as most scales are.
fn random_degrees(edit rng: Rng, count: Size, period: Size) -> List<Int> {
  if rng.chance(0.5) { return List.filled_by(count, _ => rng.below(period)) }
  unevenness = period / count / one_of(edit rng, [1, 2, 1000])
  List.filled_by(count, step => step * period / count + rng.between(0, unevenness))
}

// Half of the time this only adds a degree, which keeps every pitch but renumbers the notes.
fn next_setup(edit rng: Rng, take last: Setup) -> Setup {
  if rng.chance(0.5) { return setup(edit rng) }
  degrees = last.scale.degrees + [rng.below(last.scale.period)]
  Setup { ..last, scale: Scale.new(degrees, last.scale.period, last.scale.root) }
}

// Moves every note by a few microvolts, unless that would leave none in range. In a fine scale,
// this puts several notes near each old one.
fn nudged(edit rng: Rng, take last: Setup) -> Setup {
  root = Microvolts.of(last.scale.root + rng.between(-3, 3)) else return last
  scale = Scale.new(last.scale.degrees, last.scale.period, root)
  if plain.notes_within_reach(scale, last.readings).is_empty() { return last }
  Setup { ..last, scale }
}

// Gives a setup a span, or sometimes none. Each end is on or beside a note that's up to 40 steps
// from the output's range, on either side, or is inside it.
pub fn with_span(edit rng: Rng, take last: Setup) -> Setup {
  if rng.chance(0.2) { return Setup { ..last, input_span: none } }
  notes = plain.notes_within_reach(last.scale, last.readings)
  furthest = one_of(edit rng, [1, 3, 40])
  ends = List.filled_by(2, _ => {
    number =
      near_ends(edit rng, notes[0].number - furthest, notes[notes.size - 1].number + furthest)
    (last.scale.pitch(i32(number)) + rng.between(-1, 1)).clamp(-max_microvolts, max_microvolts)
  })

  Setup { ..last, input_span: (ends[0], ends[1]) }
}

fn readings(edit rng: Rng, lowest: Int, highest: Int) -> List<Reading> {
  var voltages = List.filled_by(rng.below(6), _ => rng.between(lowest, highest)) + [lowest, highest]
  voltages.sort()
  voltages.dedup()

  direction = one_of(edit rng, [1, -1])
  largest_step = one_of(edit rng, [3, 10_000, 500_000_000])
  var code = -3 * direction * largest_step, measured = List<Reading>()
  for microvolts in voltages {
    code += direction * rng.between(1, largest_step)
    measured.push(Reading { code: i32(code), microvolts })
  }

  rng.shuffle(edit measured)
  measured
}

pub fn dead_band(edit rng: Rng, scale: Scale) -> Int {
  step = scale.period / scale.degrees.size
  widest = one_of(edit rng, [2, step / 8, step / 4, step / 2, step * 3, max_microvolts])
  near_ends(edit rng, 0, min(widest, max_microvolts))
}

// Most are short enough to come due in one of `stream`'s runs.
fn settling_time(edit rng: Rng) -> SettlingTime {
  near_ends(edit rng, 0, one_of(edit rng, [1, 3, 3, 20, 20, 70, 70, 1_000_000]))
}

// Most are small enough to stay in range for some of a tuning's notes.
pub fn shift(edit rng: Rng) -> Shift {
  furthest = one_of(edit rng, [0, 0, 1, 1, 3, 3, 40, 10_000])
  near_ends(edit rng, -furthest, furthest)
}

// Makes runs that stay still, wobble or sweep. They start on a note, at a boundary, at the edge of
// its dead band, or anywhere at all.
fn stream(edit rng: Rng, pitches: [Int], dead_band: Int) -> List<i32> {
  (floor, ceiling) = (Int(i32.min_value()), Int(i32.max_value()))
  var samples = List<i32>()
  for _ in 0..rng.between(1, 12) {
    index = rng.below(pitches.size)
    step = pitches[min(index + 1, pitches.size - 1)] - pitches[index]
    boundary = pitches[index] + step / 2
    anywhere = near_ends(edit rng, floor, ceiling)
    starts = [pitches[index], boundary, boundary - dead_band, boundary + dead_band, anywhere]

    start = one_of(edit rng, starts)
    wobble = one_of(edit rng, [0, 2, dead_band + 1, step, pitches[pitches.size - 1] - pitches[0]])
    slope = one_of(edit rng, [0, 0, 0, 1, -1, step / 5, -step / 5])
    for time in 0..rng.between(1, one_of(edit rng, [3, 80])) {
      sample = start + slope * time + near_ends(edit rng, -wobble, wobble)
      samples.push(i32(sample.clamp(floor, ceiling)))
    }
  }

  samples
}

// Makes some millivolts that wobble around the boundary above a semitone, and sometimes leap.
pub fn wobble_above(edit rng: Rng, semitone: Int) -> List<Int> {
  boundary = (2 * semitone + 1) * 1000 / 24
  List.filled_by(rng.below(20), _ => boundary + rng.between(-8, 8) + 500 * Int(rng.chance(0.1)))
}

// Makes a clock whose highs and lows last from one sample to several rows.
pub fn clock(edit rng: Rng, size: Size) -> List<Bool> {
  longest = one_of(edit rng, [1, 4, 40, 200])
  var levels = List<Bool>()
  while levels.size < size { levels.grow_by(rng.between(1, longest), rng.chance(0.5)) }
  levels.truncate(size)
  levels
}

// Returns the sizes of some blocks that add up to `total`. Some may be empty.
fn block_sizes(edit rng: Rng, total: Size) -> List<Int> {
  largest = one_of(edit rng, [1, 7, 33, 100, 1000])
  var sizes = List<Int>(), left: Int = total
  while left > 0 {
    size = min(rng.between(0, largest), left)
    sizes.push(size)
    left -= size
  }

  sizes
}

fn one_of(edit rng: Rng, choices: [Int]) -> Int { choices[rng.below(choices.size)] }

// Picks a number in a range, and half of the time it's one of the ends.
pub fn near_ends(edit rng: Rng, low: Int, high: Int) -> Int {
  inside = rng.between(low, high)
  one_of(edit rng, [low, inside, inside, high])
}

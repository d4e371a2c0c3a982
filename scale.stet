// A scale is a pattern of degrees that repeats at some period, which needn't be an octave.

part proofs/scale

import ./voltage { Microvolts, max_microvolts, octave }

// A note is numbered by its steps along the scale. Note 0 is the first at or above the root.
pub type Note = i32

type Period = Int where 1 <= it <= max_microvolts

// Floats put one note's repeats a little apart, and if it's halfway between two microvolts, they'd
// round both ways. This is far more than that error, and about a thousandth of a microvolt.
const same_degree_cents = 1e-6

// Each degree is a distance in microvolts from the start of a repeat. One repeat starts at `root`.
pub type Scale {
  pub readonly degrees: List<Int>,
  pub readonly period: Period,
  pub readonly root: Microvolts,
} where 1 <= degrees.size
  // The degrees are sorted, distinct and inside the period.
  claim every degree in @degrees { 0 <= degree < @period }
  claim every j in 0..@degrees.size {
    every i in 0..j { @degrees[i] < @degrees[j] }
  }

pub type ScaleError = no_degrees | bad_period | bad_degree(Int)

pub ScaleError is Shown {
  fn text(self) -> Text {
    match self {
      :no_degrees => "a scale needs at least one degree"
      :bad_period => "a scale's period has to be from 1 microvolt to 1,000 volts"
      :bad_degree(index) => "the degree at index {index} isn't an interval within 1,000 octaves"
    }
  }
}

// Makes a scale from intervals in microvolts. The degrees may come in any order and from any
// repeat, and those that name the same note count once.
pub fn Scale.new(degrees: [Int], period: Int = octave, root: Microvolts = 0) -> Scale
    fails ScaleError {
  claim never panics
  claim succeeds == (degrees.size > 0 and 1 <= period <= max_microvolts)
  claim if succeeds { result.period == period and result.root == root }
  claim if succeeds {
    every degree in degrees { result.degrees.has(degree.floor_mod(period)) }
  }

  claim if succeeds {
    every kept in result.degrees { degrees.any(degree => degree.floor_mod(period) == kept) }
  }

  if degrees.is_empty() { fail :no_degrees }
  valid_period = Period.of(period) else fail :bad_period

  var folded = degrees.map(degree => degree.floor_mod(valid_period))
  folded.sort()
  folded.dedup()
  Scale { degrees: folded, period: valid_period, root }
}

// Makes a scale from intervals in cents, each rounded to the nearest microvolt.
pub fn Scale.from_cents(degrees: [F64], period: F64 = 1200.0, root: Microvolts = 0) -> Scale
    fails ScaleError {
  claim if succeeds { result.root == root }

  rounded_period = cents_to_microvolts(period) else fail :bad_period
  if rounded_period < 1 { fail :bad_period }

  if degrees.find_where(degree => cents_to_microvolts(degree) is none) is some(index) {
    fail :bad_degree(index)
  }

  // If it were rounded first, a degree that's given in two repeats could become two notes.
  rounded = distinct_in_period(degrees, period).map(degree => {
    cents_to_microvolts(degree) else panic("a folded degree is within the period")
  })

  Scale.new(rounded, rounded_period, root)
}

// Makes a scale from frequency ratios, such as 1.0 for the root and 3.0 / 2.0 for a pure fifth.
pub fn Scale.from_ratios(degrees: [F64], period: F64 = 2.0, root: Microvolts = 0) -> Scale
    fails ScaleError {
  claim if succeeds { result.root == root }

  Scale.from_cents(degrees.map(ratio_to_cents), ratio_to_cents(period), root)
}

// Divides a period, given as a frequency ratio, into equal steps.
pub fn Scale.equal_steps(steps: Size, period: F64 = 2.0, root: Microvolts = 0) -> Scale
    fails ScaleError {
  claim if succeeds { result.root == root }

  cents = ratio_to_cents(period)
  Scale.from_cents(List.filled_by(steps, step => cents * F64(step) / F64(steps)), cents, root)
}

// Folds intervals in cents into one period, and keeps one of each group that names the same note.
fn distinct_in_period(degrees: [F64], period: F64) -> List<F64> {
  folded = degrees.map(degree => {
    phase = degree - (degree / period).floor() * period
    if period - phase < same_degree_cents { 0.0 } else { phase }
  })

  var kept = List<F64>()
  for degree in folded.sorted() {
    if kept.last() is some(last) and degree - last < same_degree_cents { continue }
    kept.push(degree)
  }

  kept
}

fn ratio_to_cents(ratio: F64) -> F64 { 1200.0 * ratio.log2() }

fn cents_to_microvolts(cents: F64) -> Int? {
  (cents * F64(octave) / 1200.0).round().to_int(-max_microvolts, max_microvolts)
}

// Returns a note's position in `degrees`.
pub fn Scale.degree(self, note: Note) -> Int { Int(note).floor_mod(@degrees.size) }

// Returns a note's ideal voltage, in microvolts.
pub fn Scale.pitch(self, note: Note) -> Int {
  claim never panics
  claim result == @exact_pitch(note)

  @root + Int(note).floor_div(@degrees.size) * @period + @degrees[@degree(note)]
}

// The same for claims, where a note's number has no limit.
pub spec fn Scale.exact_pitch(self, note: Int) -> Int {
  opaque

  @root + note.floor_div(@degrees.size) * @period + @degrees[note.floor_mod(@degrees.size)]
}

// Returns the pitches of `count` notes in a row. They have to fit in an i32.
internal fn Scale.pitches_from(self, first: Note, count: Size) -> List<i32> {
  proved require i32.min_value() <= @exact_pitch(first)
  proved require @exact_pitch(first + count - 1) <= i32.max_value()

  claim never panics
  claim result.size == count
  claim every index, pitch in result { pitch == @exact_pitch(first + index) }

  var pitches = List.filled(count, i32(0))
  var repeat = Int(first).floor_div(@degrees.size), degree = @degree(first)
  for index in 0..count {
    invariant 0 <= degree < @degrees.size, repeat * @degrees.size + degree == first + index

    // This pitch is between the first and the last, so it fits too.
    proof {
      @notes_rise(first, first + index)
      @notes_rise(first + index, first + count - 1)
    }

    pitches[index] = i32(@root + repeat * @period + @degrees[degree])
    degree += 1
    if degree == @degrees.size { (repeat, degree) = (repeat + 1, 0) }
  }

  pitches
}

// Returns the lowest note whose pitch is at least `microvolts`.
internal fn Scale.first_note_from(self, microvolts: Int) -> Note {
  require -max_microvolts <= microvolts <= max_microvolts + 1

  claim never panics
  claim @exact_pitch(result - 1) < microvolts <= @exact_pitch(result)
  claim Int(result).abs() <= 2 * max_microvolts + 1

  repeat = (microvolts - @root).floor_div(@period)
  phase = (microvolts - @root).floor_mod(@period)
  passed = @degrees.partition_point(degree => degree < phase)

  // Notes are at least a microvolt apart, so the number fits if the distance from the root does.
  proof @first_in_repeat(repeat, phase, passed)
  i32(repeat * @degrees.size + passed)
}

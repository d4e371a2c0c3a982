import random

test "degrees are folded into one repeat, sorted and counted once" {
  expect Scale.new([70, 100, -10, 0, 270], 100).degrees == [0, 70, 90]
}

test "notes are numbered up and down from the root" {
  scale = Scale.new([10, 40, 70], 100, root: 1000)
  expect [-4, -1, 0, 1, 3].map(note => scale.pitch(i32(note))) == [870, 970, 1010, 1040, 1110]
  expect [-4, -1, 0, 1, 3].map(note => scale.degree(i32(note))) == [2, 2, 0, 1, 0]
}

test "cents and ratios are rounded to the nearest microvolt" {
  expect Scale.from_cents([0.0, 100.0, 200.0, 1200.0]).degrees == [0, 83_333, 166_667]
  expect Scale.from_ratios([1.0, 5.0 / 4.0, 3.0 / 2.0]).degrees == [0, 321_928, 584_963]
  expect Scale.equal_steps(12).pitch(-60) == -5_000_000
}

test "the Bohlen-Pierce scale repeats at three times the frequency" {
  scale = Scale.equal_steps(13, period: 3.0, root: 7)
  expect scale.degrees.size == 13
  expect scale.pitch(1) == 7 + 121_920
  expect scale.pitch(13) == 7 + 1_584_963
}

test "rounding doesn't split a degree that's given in several repeats" {
  expect Scale.from_ratios([1.0, 3.0, 9.0, 27.0, 7.0 / 3.0, 7.0, 21.0], 3.0).degrees
    == [0, 1_222_392]
}

// 701.955 cents is 584,962.5 microvolts, so the least error in folding it changes how it rounds.
test "a degree that's halfway between two microvolts isn't split either" {
  expect Scale.from_cents([0.0, 701.955, each(1901.955, -498.045, 3101.955)]).degrees.size == 2
}

test "degrees that round a microvolt apart are different notes" {
  expect Scale.from_cents([0.0, 0.0007, 1199.9993]).degrees == [0, 1, 999_999]
}

test "a whole number of periods is the root" {
  expect Scale.from_cents([0.0, 701.955, 1403.91, 2105.865, 2807.82, 3509.775], 701.955).degrees
    == [0]
}

// Intervals are drawn as whole ticks of 0.003 cents, so which of them name one note is known
// exactly. A tick is 2.5 microvolts, which keeps notes apart and makes half of them ties to round.
test "cents and ratios give each note once, whichever repeats name it" (seed: u64) {
  var rng = random.new(seed)
  period = rng.between(1, 1 << rng.between(1, 21))
  notes = Set.of(List.filled_by(rng.below(12), _ => rng.below(period)) + [0]).keys().sorted()

  furthest = min(1 << rng.below(20), 400_000_000 / period - 1)
  var ticks = List<Int>()
  for note in notes {
    for _ in 0..rng.between(1, 4) { ticks.push(note + period * rng.between(-furthest, furthest)) }
  }

  rng.shuffle(edit ticks)
  scale = if each(false, true) {
    Scale.from_ratios(ticks.map(ticks_to_ratio), ticks_to_ratio(period))
  } else {
    Scale.from_cents(ticks.map(ticks_to_cents), ticks_to_cents(period))
  }

  expect scale.degrees.size == notes.size
  expect (2 * scale.period - 5 * period).abs() <= 1
  for index, note in notes { expect (2 * scale.degrees[index] - 5 * note).abs() <= 1 }
}

fn ticks_to_cents(ticks: Int) -> F64 { F64(3 * ticks) / 1000.0 }
fn ticks_to_ratio(ticks: Int) -> F64 { (2.0).pow(ticks_to_cents(ticks) / 1200.0) }

test "a scale needs a degree and a period" {
  expect Scale.new([]) fails :no_degrees
  expect Scale.equal_steps(0) fails :no_degrees
  expect Scale.new([0], each(0, -1, max_microvolts + 1)) fails :bad_period
  expect Scale.equal_steps(5, each(1.0, 0.5, 0.0, -2.0, F64.infinity())) fails :bad_period
}

test "a ratio that isn't an interval is refused" {
  expect Scale.from_ratios([1.0, each(0.0, -1.5, 0.0 / 0.0, F64.infinity())]) fails :bad_degree(1)
}

test "a refusal gives the place of the first bad degree" {
  good = each(0..4)
  expect Scale.from_cents(
    List.filled(good, 100.0) + [1_200_001.0, 200.0, F64.infinity()]
  ) fails :bad_degree(good)
}

test "any cents give a scale or a refusal" (degrees: List<F64>, period: F64) {
  scale = Scale.from_cents(degrees, period) catch _ { return }
  expect scale.degrees.all(degree => 0 <= degree < scale.period)
}

test "the first note from a voltage is the lowest that reaches it" (
  first: Int,
  others: List<Int>,
  period: Period,
  root: Microvolts,
  microvolts: Microvolts,
) {
  scale = Scale.new(others + [first], period, root)
  note = scale.first_note_from(microvolts)
  expect scale.pitch(note - 1) < microvolts <= scale.pitch(note)
}

// What one output was measured to do, and from that, the code that gives a wanted voltage.

part proofs/calibration

import ./voltage { Microvolts }

// The number that's written to a converter, which may be signed and have up to 32 bits.
pub type Code = i32

// The voltage that a meter showed while the output was set to a code.
pub data Reading { code: Code, microvolts: Microvolts }

pub type Calibration { readings: List<Reading> }
  where readings.size >= 2,
    every i in 1..readings.size { readings[i - 1].microvolts < readings[i].microvolts }

// The readings in `not_monotonic` are in order of code, and then of voltage.
pub type CalibrationError = too_few_readings | not_monotonic(Reading, Reading)

pub CalibrationError is Shown {
  fn text(self) -> Text {
    match self {
      :too_few_readings => "a calibration needs at least two different readings"
      :not_monotonic(a, b) if a.code == b.code => {
        "code {a.code} was measured at both {a.microvolts} and {b.microvolts} microvolts"
      }
      :not_monotonic(a, b) => "the output stalls or turns back between codes {a.code} and {b.code}"
    }
  }
}

// The readings may come in any order. The voltage has to rise with the code throughout, or else
// fall throughout, as it does after an inverting amplifier. Anything else is a misreading or a
// clipped output, and would put notes out of tune.
pub fn Calibration.new(readings: [Reading]) -> Calibration fails CalibrationError {
  claim never panics
  claim succeeds
    == (readings.any(reading => reading != readings[0])
      and (runs_one_way(readings, 1) or runs_one_way(readings, -1)))

  // No reading is lost or made up.
  claim if succeeds { result.has_just(readings) }

  // A refusal names two of the readings. If any code has different voltages, they're the lowest
  // such code's lowest and highest.
  claim if fails :too_few_readings { readings.all(reading => reading == readings[0]) }
  claim if fails :not_monotonic(first, second) {
    readings.has(first) and readings.has(second) and every a in readings {
      every b in readings {
        if disagree(a, b) { covers(first, second, a) }
      }
    }
  }

  // If just one of four or more different readings is wrong, a refusal names it.
  claim if fails :not_monotonic(first, second) {
    every wrong in readings {
      if is_the_only_misreading(readings, wrong) { wrong == first or wrong == second }
    }
  }

  var sorted = readings.sorted_by(reading => (reading.code, reading.microvolts))
  sorted.dedup()
  if sorted.size < 2 { fail :too_few_readings }

  prove sorted.all(reading => readings.has(reading))
    and readings.all(reading => sorted.has(reading))

  // This comes first, since steps between one code's voltages could outvote the true direction.
  if first_disagreement(sorted) is some((low, high)) {
    prove readings.has(low) and readings.has(high) and disagree(low, high)
    fail :not_monotonic(low, high)
  }

  is_inverting = mostly_falls(sorted)
  for i in 1..sorted.size {
    invariant are_steps(sorted[..i], is_inverting)

    (before, after) = (sorted[i - 1], sorted[i])
    rise = after.microvolts - before.microvolts
    keeps_direction = if is_inverting { rise < 0 } else { rise > 0 }
    if not keeps_direction {
      proof only_a_misreading_turns_back(sorted, readings, is_inverting, i)
      proof neighbors_are_steps(sorted, readings)
      fail :not_monotonic(before, after)
    }
  }

  proof steps_run_one_way(sorted, readings, is_inverting)
  if is_inverting { sorted.reverse() }

  // allow(slow-guard): It runs once for each calibration, and costs less than the sort.
  Calibration { readings: sorted }
}

// Takes different readings in order of code, and then of voltage. Returns the first and last of the
// lowest code that has more than one.
fn first_disagreement(sorted: [Reading]) -> (Reading, Reading)? {
  proved require every j in 0..sorted.size {
    every i in 0..j {
      (sorted[i].code, sorted[i].microvolts) < (sorted[j].code, sorted[j].microvolts)
    }
  }

  claim never panics
  claim if result is none { codes_rise(sorted) }
  claim if result is some((low, high)) {
    sorted.has(low) and sorted.has(high) and disagree(low, high) and every a in sorted {
      every b in sorted {
        if disagree(a, b) { covers(low, high, a) }
      }
    }
  }

  for i in 1..sorted.size {
    low = sorted[i - 1]
    if sorted[i].code == low.code {
      end = sorted.partition_point(reading => reading.code <= low.code)
      return (low, sorted[end - 1])
    }
  }

  none
}

// Says whether the voltage falls from one reading to the next more often than it rises. One
// misreading can't outvote the rest, so a refusal names it and not two good ones.
fn mostly_falls(readings: [Reading]) -> Bool {
  claim never panics
  claim if result {
    any i in 1..readings.size { readings[i].microvolts < readings[i - 1].microvolts }
  }

  claim if readings.size >= 2 and not result {
    any i in 1..readings.size { readings[i].microvolts >= readings[i - 1].microvolts }
  }

  claim if readings.size >= 4 { follows_the_most(readings, result) }

  var trend = 0
  for i in 1..readings.size {
    invariant every odd in 1..readings.size {
      (if all_but_one_go(readings, i, odd, 1) { trend >= i - 1 - 2 * Int(odd < i) })
        and if all_but_one_go(readings, i, odd, -1) { -trend >= i - 1 - 2 * Int(odd < i) }
    }

    trend += (readings[i].microvolts - readings[i - 1].microvolts).sign()
  }

  trend < 0
}

pub spec fn Calibration.has_just(self, readings: [Reading]) -> Bool {
  readings.all(reading => @readings.has(reading))
    and @readings.all(reading => readings.has(reading))
}

spec fn disagree(a: Reading, b: Reading) -> Bool {
  a.code == b.code and a.microvolts != b.microvolts
}

// Says that two readings disagree, and that another has a higher code or lies between them.
spec fn covers(low: Reading, high: Reading, other: Reading) -> Bool {
  disagree(low, high)
    and (low.code < other.code
      or (low.code == other.code and low.microvolts <= other.microvolts <= high.microvolts))
}

// Says that the voltage rises from one reading to the other, as the code moves in this direction.
spec fn is_step(below: Reading, above: Reading, direction: Int) -> Bool {
  below.microvolts < above.microvolts and direction * (above.code - below.code) > 0
}

spec fn runs_one_way(readings: [Reading], direction: Int) -> Bool {
  every a in readings {
    every b in readings {
      a == b or is_step(a, b, direction) or is_step(b, a, direction)
    }
  }
}

// Says that at least three other readings differ from each other, and that all the others agree.
spec fn is_the_only_misreading(readings: [Reading], wrong: Reading) -> Bool {
  others = readings.filter(reading => reading != wrong)
  has_three = any a in others {
    any b in others {
      any c in others { a.code < b.code < c.code }
    }
  }

  has_three and (runs_one_way(others, 1) or runs_one_way(others, -1))
}

// The output's range runs from `lowest` to `highest`, and includes both.
pub fn Calibration.lowest(self) -> Microvolts {
  claim every reading in @readings { result <= reading.microvolts }

  @readings[0].microvolts
}

pub fn Calibration.highest(self) -> Microvolts {
  claim every reading in @readings { reading.microvolts <= result }

  @readings[@readings.size - 1].microvolts
}

// Returns the code that comes closest to a voltage, or none if that's outside the output's range.
pub fn Calibration.code(self, microvolts: Int) -> Code? {
  claim never panics
  claim (result is not none) == (@lowest() <= microvolts <= @highest())
  claim if result is some(code) {
    @readings.any(reading => reading.code <= code)
      and @readings.any(reading => reading.code >= code)
  }

  // The code comes from the readings on either side of the voltage.
  claim every i in 1..@readings.size {
    if @readings[i - 1].microvolts <= microvolts <= @readings[i].microvolts {
      result is some(code) and is_closest(code, @readings[i - 1], @readings[i], microvolts)
    }
  }

  if microvolts < @lowest() or microvolts > @highest() { return none }
  above = 1 + @readings[1..].partition_point(reading => reading.microvolts < microvolts)
  interpolate(@readings[above - 1], @readings[above], microvolts)
}

// Returns `code` of each voltage. They have to be in range, and it's quickest if they rise.
internal fn Calibration.codes(self, voltages: [i32]) -> List<Code> {
  proved require every voltage in voltages { @lowest() <= voltage <= @highest() }

  claim never panics
  claim result.size == voltages.size
  claim every at, voltage in voltages { @code(voltage) == result[at] }

  var codes = List.filled(voltages.size, i32(0)), above: Size = 1
  for at, voltage in voltages {
    // Only a voltage that's out of order starts the search again.
    if voltage <= @readings[above - 1].microvolts { above = 1 }
    while @readings[above].microvolts < voltage { above += 1 }

    codes[at] = interpolate(@readings[above - 1], @readings[above], voltage)
  }

  codes
}

// Says that a code is within half a code of the straight line between two readings.
pub spec fn is_closest(code: Int, below: Reading, above: Reading, microvolts: Int) -> Bool {
  width = above.microvolts - below.microvolts
  weighted =
    below.code * (above.microvolts - microvolts) + above.code * (microvolts - below.microvolts)

  -width < 2 * (code * width - weighted) <= width
}

// Follows the straight line between two readings. A tie goes to the higher code.
fn interpolate(below: Reading, above: Reading, microvolts: Int) -> Code {
  require below.microvolts <= microvolts <= above.microvolts, below.microvolts < above.microvolts

  claim never panics
  claim is_closest(result, below, above, microvolts)
  claim min(below.code, above.code) <= result <= max(below.code, above.code)

  run = above.microvolts - below.microvolts
  rise = Int(above.code) - Int(below.code)
  i32(Int(below.code) + ((microvolts - below.microvolts) * rise + run / 2).floor_div(run))
}

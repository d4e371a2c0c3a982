// A calibration in terms of the readings as they were given, in any order.

part of calibration

// Says that a voltage is in the output's range, which is from the lowest reading to the highest.
pub spec fn is_in_range(readings: [Reading], microvolts: Int) -> Bool {
  readings.any(reading => reading.microvolts <= microvolts)
    and readings.any(reading => reading.microvolts >= microvolts)
}

// Says that a code comes from these two readings, and that they're the closest on either side.
pub spec fn comes_from(
  readings: [Reading],
  below: Reading,
  above: Reading,
  microvolts: Int,
  code: Int,
) -> Bool {
  below.microvolts <= microvolts <= above.microvolts
    and (every other in readings {
      not (below.microvolts < other.microvolts <= microvolts
        or microvolts <= other.microvolts < above.microvolts)
    })
    and if below.microvolts == above.microvolts {
      code == below.code
    } else {
      is_closest(code, below, above, microvolts)
    }
}

pub spec fn is_corrected(readings: [Reading], microvolts: Int, code: Int) -> Bool {
  any below in readings {
    any above in readings { comes_from(readings, below, above, microvolts, code) }
  }
}

// Says that the codes rise, and that the voltages all fall or all rise with them.
spec fn are_steps(sorted: [Reading], is_inverting: Bool) -> Bool {
  every j in 0..sorted.size {
    every k in 0..j {
      if is_inverting {
        is_step(sorted[j], sorted[k], -1)
      } else {
        is_step(sorted[k], sorted[j], 1)
      }
    }
  }
}

proof fn steps_run_one_way(sorted: [Reading], readings: [Reading], is_inverting: Bool) {
  require are_steps(sorted, is_inverting), readings.all(reading => sorted.has(reading))

  claim if is_inverting { runs_one_way(readings, -1) } else { runs_one_way(readings, 1) }
}

proof fn neighbors_are_steps(sorted: [Reading], readings: [Reading]) {
  require every i in 0..sorted.size { readings.has(sorted[i]) }
  require every i in 1..sorted.size {
    sorted[i - 1] != sorted[i] and sorted[i - 1].code <= sorted[i].code
  }

  claim if runs_one_way(readings, 1) {
    every i in 1..sorted.size { is_step(sorted[i - 1], sorted[i], 1) }
  }

  claim if runs_one_way(readings, -1) {
    every i in 1..sorted.size { is_step(sorted[i], sorted[i - 1], -1) }
  }
}

spec fn codes_rise(sorted: [Reading]) -> Bool {
  every j in 0..sorted.size {
    every i in 0..j { sorted[i].code < sorted[j].code }
  }
}

// Says that the voltage moves in this direction to each reading before `end`, except perhaps `odd`.
spec fn all_but_one_go(sorted: [Reading], end: Int, odd: Int, direction: Int) -> Bool {
  end <= sorted.size and every i in 1..end {
    i == odd or direction * (sorted[i].microvolts - sorted[i - 1].microvolts) > 0
  }
}

// Says that one odd step hasn't decided the direction.
spec fn follows_the_most(sorted: [Reading], is_inverting: Bool) -> Bool {
  every odd in 1..sorted.size {
    not all_but_one_go(sorted, sorted.size, odd, if is_inverting { 1 } else { -1 })
  }
}

// A misreading has good ones on either side, so at most one of its two steps goes the wrong way.
proof fn only_a_misreading_turns_back(
  sorted: [Reading],
  readings: [Reading],
  is_inverting: Bool,
  at: Int,
) {
  require sorted.all(reading => readings.has(reading)), readings.all(reading => sorted.has(reading))
  require codes_rise(sorted), sorted.size < 4 or follows_the_most(sorted, is_inverting)
  require 1 <= at < sorted.size

  spec rise = sorted[at].microvolts - sorted[at - 1].microvolts

  require if is_inverting { rise >= 0 } else { rise <= 0 }

  claim every wrong in readings {
    if is_the_only_misreading(readings, wrong) { wrong == sorted[at - 1] or wrong == sorted[at] }
  }

  prove every w, wrong in sorted {
    if is_the_only_misreading(readings, wrong) { w == at - 1 or w == at }
  } by {
    others = readings.filter(reading => reading != wrong)
    prove every reading in others { sorted.has(reading) and reading != wrong }
    if runs_one_way(others, 1) {
      one_step_is_odd(sorted, others, w, 1)
    } else {
      one_step_is_odd(sorted, others, w, -1)
    }
  }
}

proof fn one_step_is_odd(sorted: [Reading], others: [Reading], wrong: Int, direction: Int) {
  require codes_rise(sorted), sorted.size >= 2, 0 <= wrong < sorted.size
  require direction == 1 or direction == -1, runs_one_way(others, direction)
  require every i, reading in sorted { i == wrong or others.has(reading) }

  claim (wrong > 0 and all_but_one_go(sorted, sorted.size, wrong, direction))
    or (wrong + 1 < sorted.size and all_but_one_go(sorted, sorted.size, wrong + 1, direction))
}

pub proof fn Calibration.has_their_range(self, readings: [Reading]) {
  require @has_just(readings)

  claim every microvolts: Int {
    is_in_range(readings, microvolts) == (@lowest() <= microvolts <= @highest())
  }
}

pub proof fn Calibration.gives_corrected_code(
  self,
  readings: [Reading],
  microvolts: Microvolts,
  code: Int,
) {
  require @has_just(readings), is_corrected(readings, microvolts, code)

  claim @code(microvolts) is some(given) and given == code

  @readings_rise()
  prove every i, below in @readings {
    every j, above in @readings {
      if comes_from(readings, below, above, microvolts, code) {
        @code(microvolts) is some(given) and given == code
      }
    }
  } by {
    prove i <= j
    if @code(microvolts) is some(given) {
      k = min(i, @readings.size - 2)
      one_code_is_closest(given, code, @readings[k], @readings[k + 1], microvolts)
    }
  }
}

proof fn Calibration.readings_rise(self) {
  claim every j in 0..@readings.size {
    every i in 0..j { @readings[i].microvolts < @readings[j].microvolts }
  }
}

proof fn one_code_is_closest(
  code: Int,
  other: Int,
  below: Reading,
  above: Reading,
  microvolts: Int,
) {
  require is_closest(code, below, above, microvolts), is_closest(other, below, above, microvolts)

  claim code == other
}

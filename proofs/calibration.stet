// A calibration in terms of the readings as they were given, in any order.

part of calibration

// Says that a voltage is from the lowest reading to the highest.
pub spec fn spans(readings: [Reading], microvolts: Int) -> Bool {
  readings.any(reading => reading.microvolts <= microvolts)
    and readings.any(reading => reading.microvolts >= microvolts)
}

// Says that a code comes from these two readings, and that they're the closest on either side.
pub spec fn comes_from(
  readings: [Reading],
  below: Reading,
  above: Reading,
  microvolts: Int,
  code: Int,
) -> Bool {
  below.microvolts <= microvolts <= above.microvolts
    and (every other in readings {
      not (below.microvolts < other.microvolts <= microvolts
        or microvolts <= other.microvolts < above.microvolts)
    })
    and if below.microvolts == above.microvolts {
      code == below.code
    } else {
      is_closest(code, below, above, microvolts)
    }
}

pub spec fn is_corrected(readings: [Reading], microvolts: Int, code: Int) -> Bool {
  any below in readings {
    any above in readings { comes_from(readings, below, above, microvolts, code) }
  }
}

// Says that the codes rise, and that the voltages all fall or all rise with them.
spec fn are_steps(sorted: [Reading], is_inverting: Bool) -> Bool {
  every j in 0..sorted.size {
    every k in 0..j {
      if is_inverting {
        is_step(sorted[j], sorted[k], -1)
      } else {
        is_step(sorted[k], sorted[j], 1)
      }
    }
  }
}

proof fn steps_run_one_way(sorted: [Reading], readings: [Reading], is_inverting: Bool) {
  require are_steps(sorted, is_inverting), readings.all(reading => sorted.has(reading))

  claim if is_inverting { runs_one_way(readings, -1) } else { runs_one_way(readings, 1) }
}

proof fn neighbors_are_steps(sorted: [Reading], readings: [Reading]) {
  require every i in 0..sorted.size { readings.has(sorted[i]) }
  require every i in 1..sorted.size {
    sorted[i - 1] != sorted[i] and sorted[i - 1].code <= sorted[i].code
  }

  claim if runs_one_way(readings, 1) {
    every i in 1..sorted.size { is_step(sorted[i - 1], sorted[i], 1) }
  }

  claim if runs_one_way(readings, -1) {
    every i in 1..sorted.size { is_step(sorted[i], sorted[i - 1], -1) }
  }
}

pub proof fn Calibration.has_their_span(self, readings: [Reading]) {
  require @has_just(readings)

  claim every microvolts: Int {
    spans(readings, microvolts) == (@lowest() <= microvolts <= @highest())
  }
}

pub proof fn Calibration.gives_corrected_code(
  self,
  readings: [Reading],
  microvolts: Microvolts,
  code: Int,
) {
  require @has_just(readings), is_corrected(readings, microvolts, code)

  claim @code(microvolts) is some(given) and given == code

  @readings_rise()
  prove every i, below in @readings {
    every j, above in @readings {
      if comes_from(readings, below, above, microvolts, code) {
        @code(microvolts) is some(given) and given == code
      }
    }
  } by {
    prove i <= j
    if @code(microvolts) is some(given) {
      k = min(i, @readings.size - 2)
      one_code_is_closest(given, code, @readings[k], @readings[k + 1], microvolts)
    }
  }
}

proof fn Calibration.readings_rise(self) {
  claim every j in 0..@readings.size {
    every i in 0..j { @readings[i].microvolts < @readings[j].microvolts }
  }
}

proof fn one_code_is_closest(
  code: Int,
  other: Int,
  below: Reading,
  above: Reading,
  microvolts: Int,
) {
  require is_closest(code, below, above, microvolts), is_closest(other, below, above, microvolts)

  claim code == other
}

// The plain integer version, which says what the package has to do. It's for the tests and proofs,
// and users can't import it. It calls none of the package's code, and mustn't, or one mistake
// would change both.

import ./calibration { Reading }
import ./scale { Scale }

pub data PlainNote { number: Int, pitch: Int, code: Int }

// Lists the scale's notes from the lowest reading to the highest.
pub fn notes_in_range(scale: Scale, readings: [Reading]) -> List<PlainNote> {
  voltages = readings.map(reading => reading.microvolts).sorted()
  (lowest, highest) = (voltages[0], voltages[voltages.size - 1])

  var notes = List<PlainNote>()
  first_repeat = (lowest - scale.root) / scale.period - 1
  last_repeat = (highest - scale.root) / scale.period
  for repeat in first_repeat..=last_repeat {
    for position, degree in scale.degrees {
      pitch = scale.root + repeat * scale.period + degree
      if lowest <= pitch <= highest {
        number = repeat * scale.degrees.size + position
        notes.push(PlainNote { number, pitch, code: corrected_code(readings, pitch) })
      }
    }
  }

  notes
}

// Takes the mean of the codes that were measured on either side, weighted by how close they are.
fn corrected_code(readings: [Reading], pitch: Int) -> Int {
  sorted = readings.sorted_by(reading => reading.microvolts)
  below = sorted.last_where(reading => reading.microvolts <= pitch) else panic("it's in range")
  above = sorted.first_where(reading => reading.microvolts >= pitch) else panic("it's in range")
  if below == above { return below.code }

  (to_below, to_above) = (pitch - below.microvolts, above.microvolts - pitch)
  total = Int(below.code) * to_above + Int(above.code) * to_below
  weight = to_below + to_above
  (2 * total + weight).floor_div(2 * weight)
}

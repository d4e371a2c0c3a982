// The plain version of a tuning, which is a list of notes.

part of plain

// A note has no code if it's outside the output's range.
pub data PlainNote { number: Int, pitch: Microvolts, code: Int? }

// Says that these are a scale's notes from the number `first` on, with the codes for these
// readings.
pub spec fn run_from(notes: [PlainNote], first: Int, scale: Scale, readings: [Reading]) -> Bool {
  every i, note in notes {
    note.number == first + i and note.pitch == scale.exact_pitch(first + i) and match note.code {
      some(code) => is_in_range(readings, note.pitch) and is_corrected(readings, note.pitch, code)
      none => not is_in_range(readings, note.pitch)
    }
  }
}

// Says that a voltage has a reading or an end of the span on each side of it.
pub spec fn reaches(readings: [Reading], input_span: InputSpan?, voltage: Int) -> Bool {
  (a, b) = input_span else return is_in_range(readings, voltage)
  (min(a, b) <= voltage or readings.any(reading => reading.microvolts <= voltage))
    and (max(a, b) >= voltage or readings.any(reading => reading.microvolts >= voltage))
}

// Lists the scale's notes from the lowest to the highest of the readings and the span's two ends.
pub fn notes_within_reach(
  scale: Scale,
  readings: [Reading],
  input_span: InputSpan? = none,
) -> List<PlainNote> {
  spec first = result.first()?.number else 0

  claim run_from(result, first, scale, readings)
  claim every number: Int {
    reaches(readings, input_span, scale.exact_pitch(number))
      == (first <= number < first + result.size)
  }

  voltages = readings.map(reading => reading.microvolts).sorted()
  (bottom, top) = (voltages[0], voltages[voltages.size - 1])
  (one_end, other_end) = input_span else (bottom, top)
  (lowest, highest) = (min(bottom, min(one_end, other_end)), max(top, max(one_end, other_end)))

  prove every voltage: Int { is_in_range(readings, voltage) == (bottom <= voltage <= top) }
  prove every voltage: Int {
    reaches(readings, input_span, voltage) == (lowest <= voltage <= highest)
  }

  spec start = scale.first_note_from(lowest)

  var notes = List<PlainNote>()
  first_repeat = (lowest - scale.root) / scale.period - 1
  last_repeat = (highest - scale.root) / scale.period
  proof scale.repeats_cover(first_repeat, last_repeat, start, lowest, highest)
  for repeat in first_repeat..last_repeat + 1 {
    invariant run_from(notes, start, scale, readings)
    invariant has_reached(scale, start, notes.size, repeat * scale.degrees.size, highest)

    for position, degree in scale.degrees {
      invariant run_from(notes, start, scale, readings)
      invariant has_reached(
        scale,
        start,
        notes.size,
        repeat * scale.degrees.size + position,
        highest,
      )

      proof scale.pitch_in_repeat(repeat, position)
      proof next_is_reached(
        scale,
        start,
        notes.size,
        repeat * scale.degrees.size + position,
        lowest,
        highest,
      )
      pitch = scale.root + repeat * scale.period + degree
      if lowest <= pitch <= highest {
        number = repeat * scale.degrees.size + position
        code = if bottom <= pitch <= top { corrected_code(readings, pitch) } else { none }
        notes.push(PlainNote { number, pitch, code })
      }
    }
  }

  proof scale.notes_between(start, start + notes.size, lowest, highest)
  notes
}

// Says that `count` notes from `start` on are all of those before `end` that aren't too high.
spec fn has_reached(scale: Scale, start: Int, count: Int, end: Int, highest: Int) -> Bool {
  scale.exact_pitch(start + count - 1) <= highest
    and (count == max(end - start, 0)
      or (start + count < end and scale.exact_pitch(start + count) > highest))
}

proof fn next_is_reached(
  scale: Scale,
  start: Int,
  count: Int,
  next: Int,
  lowest: Int,
  highest: Int,
) {
  require scale.exact_pitch(start - 1) < lowest <= scale.exact_pitch(start), count >= 0
  require has_reached(scale, start, count, next, highest)

  claim if lowest <= scale.exact_pitch(next) <= highest {
    next == start + count and has_reached(scale, start, count + 1, next + 1, highest)
  } else {
    has_reached(scale, start, count, next + 1, highest)
  }

  if next < start { scale.notes_rise(next, start - 1) } else { scale.notes_rise(start, next) }
  if start + count <= next { scale.notes_rise(start + count, next) }
}

// Takes the mean of the codes that were measured on either side, weighted by how close they are.
fn corrected_code(readings: [Reading], pitch: Int) -> Int {
  claim is_corrected(readings, pitch, result)

  sorted = readings.sorted_by(reading => reading.microvolts)
  below = sorted.last_where(reading => reading.microvolts <= pitch) else panic("it's in range")
  above = sorted.first_where(reading => reading.microvolts >= pitch) else panic("it's in range")
  prove readings.has(below) and readings.has(above)
  prove every other in readings {
    other.microvolts <= below.microvolts or other.microvolts > pitch
  }

  prove every other in readings {
    other.microvolts >= above.microvolts or other.microvolts < pitch
  }

  if below == above { return below.code }

  (to_below, to_above) = (pitch - below.microvolts, above.microvolts - pitch)
  total = Int(below.code) * to_above + Int(above.code) * to_below
  weight = to_below + to_above
  code = (2 * total + weight).floor_div(2 * weight)
  prove weight > 0 and is_closest(code, below, above, pitch)
  prove comes_from(readings, below, above, pitch, code)
  code
}

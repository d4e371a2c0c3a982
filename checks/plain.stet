// The plain integer version, which says what the package has to do. It's for the tests and proofs,
// and users can't import it. It calls none of the package's code, and mustn't, or one mistake
// would change both. Its claims tie it to rules.stet and timing_rules.stet, as the package's do.
//
// - plain_notes.stet lists a scale's notes and their codes.
// - plain_claims.stet has the words that the claims use.
// - plain_laws.stet has laws in terms of distances.

part plain_notes, plain_claims, plain_laws

import ../calibration { Reading, comes_from, is_closest, is_corrected, is_in_range }
import ../rules {
  Playable, are_rising, follows, heard_note, is_nearest, is_same_heard_note, is_same_note, keeps,
  one_note_is_nearest,
}
import ../scale { Scale }
import ../timing_rules { Run, Settings, State, is_the_nearest_note, nearest_note }
import ../voltage { InputSpan, Microvolts }

// What comes out for one sample.
pub data Frame { note: Int, code: Int, trigger: Bool }

// A wait began at this time, with this sample.
pub data Wait { began: Int, sample: i32 }

pub data Stream {
  // The pitch that the voltage has chosen.
  chosen: Microvolts? = none,
  // The pitch that's heard.
  heard: Microvolts? = none,
  // How many samples there have been.
  time: Int = 0,
  wait: Wait? = none,
  last_read: i32 = 0,
  // The last sample's clock, if it had one.
  clock: Bool? = none,
}

// Plays some samples, with a high or low for each if they have a clock.
pub fn quantize(
  notes: [PlainNote],
  dead_band: u32,
  edit stream: Stream,
  samples: [i32],
  settling_time: u32 = 0,
  clock: [Bool]? = none,
  shift: i32 = 0,
) -> List<Frame> {
  require notes.size > 0, (clock?.size else samples.size) == samples.size

  spec run = (old stream).run(notes, dead_band, settling_time, shift, samples, clock)

  claim result.size == samples.size
  claim if are_in_order(notes) { stream.has_followed(run, notes, result) }

  var frames = List<Frame>()
  for at, sample in samples {
    invariant frames.size == at
      and if are_in_order(notes) { stream.has_followed(run, notes, frames) }

    frames.push(stream.play(notes, dead_band, settling_time, shift, sample, clock?.get(at)))
    proof if are_in_order(notes) { run.hears(at, run.chosen_note(at)) }
  }

  frames
}

// This is all that one sample does. The voltage chooses a pitch, and the note that's heard is some
// steps from it, as far as the output's range goes.
fn Stream.play(
  edit self,
  notes: [PlainNote],
  dead_band: u32,
  settling_time: u32,
  shift: i32,
  sample: i32,
  clock: Bool?,
) -> Frame {
  require notes.size > 0

  pitches = notes.map(note => note.pitch)
  (lowest, highest) = playable_ends(notes)

  chosen = @choose(pitches, dead_band, settling_time, sample, clock)
  note = notes[step(pitches, chosen, shift, lowest, highest)]
  code = note.code else panic("the range has no gaps")
  trigger = @hear(pitches, note.pitch, lowest, highest)
  Frame { note: note.number, code, trigger }
}

// Returns the pitch that a sample chooses.
fn Stream.choose(
  edit self,
  pitches: [Microvolts],
  dead_band: u32,
  settling_time: u32,
  sample: i32,
  clock: Bool?,
) -> Microvolts {
  require pitches.size > 0

  spec settings = Settings { pitches, dead_band, settling_time }

  claim @chosen == result and pitches.has(result)
  claim @has_chosen_by_distance(old self, pitches, dead_band, sample, clock)
  claim if are_rising(pitches) { @state() == settings.next((old self).state(), sample, clock) }

  proof if are_rising(pitches) { settings.holds_the_same_note(@state()) }
  is_first = @chosen is none
  if @chosen is some(earlier) { @chosen = same_note(pitches, earlier) }

  pitch = if clock is some(is_high) {
    @follow_clock(pitches, dead_band, settling_time, sample, is_high, is_first)
  } else {
    @settle(pitches, dead_band, settling_time, sample)
  }

  @chosen = pitch
  @time += 1
  pitch
}

// Returns the pitch that a sample chooses without a clock.
fn Stream.settle(
  edit self,
  pitches: [Microvolts],
  dead_band: u32,
  settling_time: u32,
  sample: i32,
) -> Microvolts {
  require pitches.size > 0

  if @clock is not none { @wait = none }
  @clock = none
  @last_read = sample

  held = @chosen else nearest(pitches, sample)
  if fits(pitches, dead_band, held, sample) {
    @wait = none
    return held
  }

  goes_on = @wait is some(wait) and fits(pitches, dead_band, nearest(pitches, wait.sample), sample)
  if not goes_on { @wait = Wait { began: @time, sample } }
  if @end_due_wait(settling_time) { nearest(pitches, sample) } else { held }
}

// Returns the pitch that a sample chooses with a clock.
fn Stream.follow_clock(
  edit self,
  pitches: [Microvolts],
  dead_band: u32,
  settling_time: u32,
  sample: i32,
  is_high: Bool,
  is_first: Bool,
) -> Microvolts {
  require pitches.size > 0

  if @clock is none { @wait = none }
  is_tick = is_high and @clock != true
  @clock = is_high
  if is_tick and @wait is none { @wait = Wait { began: @time, sample } }

  if @end_due_wait(settling_time) or is_first {
    @last_read = sample
    return next_pitch(pitches, dead_band, @chosen, sample)
  }

  @chosen else nearest(pitches, @last_read)
}

// Ends the wait if it's due at this sample, and says whether it did.
fn Stream.end_due_wait(edit self, settling_time: u32) -> Bool {
  wait = @wait else return false
  if @time - wait.began < settling_time { return false }
  @wait = none
  true
}

fn fits(pitches: [Microvolts], dead_band: u32, pitch: Microvolts, sample: i32) -> Bool {
  require pitches.size > 0

  claim if are_rising(pitches) {
    every note, own in pitches {
      own != pitch or result == keeps(pitches, dead_band, note, sample)
    }
  }

  next_pitch(pitches, dead_band, pitch, sample) == pitch
}

// A held pitch stays for as long as it's the nearest to some voltage within the dead band.
pub fn next_pitch(
  pitches: [Microvolts],
  dead_band: u32,
  held: Microvolts?,
  sample: i32,
) -> Microvolts {
  require pitches.size > 0

  claim pitches.has(result)
  claim if are_rising(pitches) {
    every note, pitch in pitches {
      if pitch == result {
        (held is not none or is_nearest(pitches, note, sample)) and every previous, own in pitches {
          held != own or follows(pitches, dead_band, previous, sample, note)
        }
      }
    }
  }

  lowest = nearest(pitches, Int(sample) - Int(dead_band))
  highest = nearest(pitches, Int(sample) + Int(dead_band))
  if held is some(pitch) and pitches.has(pitch) and lowest <= pitch <= highest { return pitch }
  nearest(pitches, sample)
}

// Returns the allowed pitch that's the same note as an earlier one, perhaps from another tuning.
fn same_note(pitches: [Microvolts], earlier: Microvolts) -> Microvolts? {
  require pitches.size > 0

  claim if result is some(pitch) { pitches.has(pitch) }
  claim if are_rising(pitches) {
    every note, pitch in pitches { (result == pitch) == is_same_note(pitches, note, earlier) }
  }

  closest = nearest(pitches, earlier)
  if (closest - earlier).abs() <= 2 { closest } else { none }
}

// Returns the pitch that's closest to a voltage, or the lower of two that are as close.
pub fn nearest(pitches: [Microvolts], voltage: Int) -> Microvolts {
  require pitches.size > 0

  claim pitches.has(result)
  claim every other in pitches { is_on_its_side(voltage, result, other) }
  claim if are_rising(pitches) {
    every note, pitch in pitches { (pitch == result) == is_nearest(pitches, note, voltage) }
  }

  claim if are_rising(pitches) { result == pitches[nearest_note(pitches, voltage)] }

  var best = pitches[0]
  for at, pitch in pitches {
    invariant pitches.has(best)
    invariant every other in pitches[..at] { is_on_its_side(voltage, best, other) }

    if ((pitch - voltage).abs(), pitch) < ((best - voltage).abs(), best) { best = pitch }
  }

  proof if are_rising(pitches) and pitches.find(best) is some(note) {
    prove is_nearest(pitches, note, voltage)
    one_note_is_nearest(pitches, note, voltage)
  }

  best
}

// Returns the indexes of the first and last notes that are in the output's range.
fn playable_ends(notes: [PlainNote]) -> (Size, Size) {
  claim playable_in(notes) == Playable { lowest: result.0, highest: result.1 }
  claim result.0 <= result.1 < notes.size

  lowest = notes.find_where(note => note.code is not none) else panic("a note is in range")
  highest = notes.find_last_where(note => note.code is not none) else panic("a note is in range")
  (lowest, highest)
}

// Returns the index of the pitch that's some steps from a chosen one, or else of the nearest to it
// that's from `lowest` to `highest`.
fn step(
  pitches: [Microvolts],
  chosen: Microvolts,
  shift: i32,
  lowest: Size,
  highest: Size,
) -> Size {
  index = pitches.find(chosen) else panic("the pitch came from this list")
  (index + shift).clamp(lowest, highest)
}

// Lets a pitch be heard, and returns true if it triggers. Only the pitches from `lowest` to
// `highest` can be the same note as the last.
fn Stream.hear(
  edit self,
  pitches: [Microvolts],
  pitch: Microvolts,
  lowest: Size,
  highest: Size,
) -> Bool {
  require lowest <= highest < pitches.size

  claim if are_rising(pitches) {
    every note in lowest..=highest {
      pitches[note] != pitch
        or result != is_same_heard_note(pitches, Playable { lowest, highest }, note, old @heard)
    }
  }

  playable = pitches[lowest..highest + 1]
  proof if are_rising(pitches) { only_playable_notes_count(pitches, lowest, highest, @heard) }
  goes_on = @heard is some(last) and (last == pitch or same_note(playable, last) == pitch)
  @heard = pitch
  not goes_on
}

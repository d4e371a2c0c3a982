// The plain integer version, which says what the package has to do. It's for the tests and proofs,
// and users can't import it. It calls none of the package's code, and mustn't, or one mistake
// would change both. Its claims tie it to rules.stet and timing_rules.stet, as the package's do.
//
// - plain_notes.stet lists a scale's notes and their codes.
// - plain_claims.stet has the words that the claims use.
// - plain_laws.stet has laws in terms of distances.

part plain_notes, plain_claims, plain_laws

import ../calibration { Reading, comes_from, is_closest, is_corrected, is_in_range }
import ../rules {
  Playable, are_rising, follows, heard_note, is_nearest, is_same_heard_note, is_same_note, keeps,
  one_note_is_nearest,
}
import ../scale { Scale }
import ../timing_rules { Run, Settings, State, is_the_nearest_note, nearest_note }
import ../voltage { InputSpan, Microvolts }

// What comes out for one sample.
pub data Frame { note: Int, code: Int, trigger: Bool }

// A wait began at this time, with this sample.
pub data Wait { began: Int, sample: i32 }

pub data Stream {
  // The pitch that the voltage has chosen.
  chosen: Microvolts? = none,
  // The pitch that's heard.
  heard: Microvolts? = none,
  // How many samples there have been.
  time: Int = 0,
  wait: Wait? = none,
  last_read: i32 = 0,
  // The last sample's clock, if it had one.
  clock: Bool? = none,
}

// Plays some samples, with a high or low for each if they have a clock.
pub fn quantize(
  notes: [PlainNote],
  dead_band: u32,
  edit stream: Stream,
  samples: [i32],
  settling_time: u32 = 0,
  clock: [Bool]? = none,
  shift: i32 = 0,
) -> List<Frame> {
  require notes.size > 0, (clock?.size else samples.size) == samples.size

  spec hears_as_chosen = shift == 0
    and old stream.heard == old stream.chosen
    and notes.all(note => note.code is not none)

  // Samples that are all within the dead band of each other fire at most one trigger. With a clock,
  // the voltage last read counts among them, since it may choose the first note. With a shift
  // or a note that's out of range, the first sample may also trigger for a new shift or key.
  spec is_wobble = every a in samples {
    (clock is none or (Int(a) - old stream.last_read).abs() <= dead_band)
      and every b in samples { a - b <= dead_band }
  }

  claim if is_wobble {
    result.count(frame => frame.trigger)
      <= 1 + Int(not hears_as_chosen and starts_with_trigger(result))
  }

  // With no shift, a note that the last tuning had too is neither retriggered nor dropped, while
  // the samples stay within its boundaries and dead band. proved.stet has that law for any shift.
  spec allowed = notes.map(note => note.pitch)

  claim result.size == samples.size
  claim every kept in allowed {
    if hears_as_chosen and stays_on(kept, allowed, dead_band, old stream.chosen, samples) {
      sustains(result, notes, kept)
    }
  }

  // Each frame follows the rules, and so does all that's remembered.
  spec settings = Settings { pitches: allowed, dead_band, settling_time }
  spec run = Run {
    settings,
    playable: playable_in(notes),
    start: (old stream).state(),
    samples,
    clock,
    shift,
    heard_before: old stream.heard,
  }

  claim if are_in_order(notes) {
    stream.state() == run.state(samples.size)
      and stream.heard == run.heard_pitch(samples.size)
      and every at, frame in result { is_right(frame, notes, run, at) }
  }

  pitches = notes.map(note => note.pitch)
  (lowest, highest) = playable_ends(notes)
  var frames = List<Frame>()
  spec var chooser = 0
  spec var changes = 0
  for at, sample in samples {
    invariant frames.size == at and (at > 0 or stream == old stream)
    invariant at == 0
      or (stream.chosen is some(held)
        and pitches.has(held)
        and stream.heard == pitches[step(pitches, held, shift, lowest, highest)])
    invariant if hears_as_chosen { stream.heard == stream.chosen }
    invariant frames.count(frame => frame.trigger)
      <= changes + Int(not hears_as_chosen and starts_with_trigger(frames))
    invariant changes >= 0 and if is_wobble { changes <= 1 }
    invariant if is_wobble and clock is not none {
      every a in samples { (Int(a) - stream.last_read).abs() <= dead_band }
    }

    invariant if is_wobble and changes > 0 {
      stream.chosen is some(kept)
        and pitches.has(kept)
        and (every a in samples { (Int(a) - chooser).abs() <= dead_band })
        and every other in pitches { is_on_its_side(chooser, kept, other) }
    }

    invariant every kept in allowed {
      if hears_as_chosen and stays_on(kept, allowed, dead_band, old stream.chosen, samples) {
        sustains(frames, notes, kept) and (at == 0 or stream.chosen == kept)
      }
    }

    invariant if are_in_order(notes) {
      stream.state() == run.state(at)
        and stream.heard == run.heard_pitch(at)
        and every k, frame in frames { is_right(frame, notes, run, k) }
    }

    is_new = stream.choose(pitches, dead_band, settling_time, sample, clock?.get(at))
    pitch = stream.chosen else panic("a sample has chosen it")
    note = notes[step(pitches, pitch, shift, lowest, highest)]
    code = note.code else panic("the range has no gaps")
    trigger = stream.hear(pitches, note.pitch, lowest, highest)
    frames.push(Frame { note: note.number, code, trigger })
    proof if are_in_order(notes) and pitches.find(pitch) is some(chosen) { run.hears(at, chosen) }
    spec changes += Int(is_new)
    spec chooser = if is_new { stream.last_read } else { chooser }
  }

  frames
}

// Lets one sample choose its pitch, and returns true if that's a new note.
fn Stream.choose(
  edit self,
  pitches: [Microvolts],
  dead_band: u32,
  settling_time: u32,
  sample: i32,
  clock: Bool?,
) -> Bool {
  require pitches.size > 0

  spec settings = Settings { pitches, dead_band, settling_time }

  claim @chosen is some(pitch) and pitches.has(pitch)
  claim @last_read == sample or (clock is not none and @last_read == old @last_read)
  claim if result and @chosen is some(pitch) {
    every other in pitches { is_on_its_side(@last_read, pitch, other) }
  }

  claim every kept in pitches {
    if stays_on(kept, pitches, dead_band, old @chosen, [sample]) { @chosen == kept and not result }
  }

  claim if are_rising(pitches) {
    @state() == settings.next((old self).state(), sample, clock) and every note, pitch in pitches {
      @chosen != pitch or settings.is_chosen((old self).state(), @state(), note, result)
    }
  }

  proof if are_rising(pitches) { settings.holds_the_same_note(@state()) }
  is_first = @chosen is none
  if @chosen is some(earlier) { @chosen = same_note(pitches, earlier) }

  pitch = if clock is some(is_high) {
    @follow_clock(pitches, dead_band, settling_time, sample, is_high, is_first)
  } else {
    @settle(pitches, dead_band, settling_time, sample)
  }

  is_new = @chosen != pitch
  @chosen = pitch
  @time += 1
  is_new
}

// Returns the pitch that a sample chooses without a clock.
fn Stream.settle(
  edit self,
  pitches: [Microvolts],
  dead_band: u32,
  settling_time: u32,
  sample: i32,
) -> Microvolts {
  require pitches.size > 0

  if @clock is not none { @wait = none }
  @clock = none
  @last_read = sample

  held = @chosen else nearest(pitches, sample)
  if fits(pitches, dead_band, held, sample) {
    @wait = none
    return held
  }

  goes_on = @wait is some(wait) and fits(pitches, dead_band, nearest(pitches, wait.sample), sample)
  if not goes_on { @wait = Wait { began: @time, sample } }
  if @end_due_wait(settling_time) { nearest(pitches, sample) } else { held }
}

// Returns the pitch that a sample chooses with a clock.
fn Stream.follow_clock(
  edit self,
  pitches: [Microvolts],
  dead_band: u32,
  settling_time: u32,
  sample: i32,
  is_high: Bool,
  is_first: Bool,
) -> Microvolts {
  require pitches.size > 0

  if @clock is none { @wait = none }
  is_tick = is_high and @clock != true
  @clock = is_high
  if is_tick and @wait is none { @wait = Wait { began: @time, sample } }

  if @end_due_wait(settling_time) or is_first {
    @last_read = sample
    return next_pitch(pitches, dead_band, @chosen, sample)
  }

  @chosen else nearest(pitches, @last_read)
}

// Ends the wait if it's due at this sample, and says whether it did.
fn Stream.end_due_wait(edit self, settling_time: u32) -> Bool {
  wait = @wait else return false
  if @time - wait.began < settling_time { return false }
  @wait = none
  true
}

fn fits(pitches: [Microvolts], dead_band: u32, pitch: Microvolts, sample: i32) -> Bool {
  require pitches.size > 0

  claim if are_rising(pitches) {
    every note, own in pitches {
      own != pitch or result == keeps(pitches, dead_band, note, sample)
    }
  }

  next_pitch(pitches, dead_band, pitch, sample) == pitch
}

// A held pitch stays for as long as it's the nearest to some voltage within the dead band.
pub fn next_pitch(
  pitches: [Microvolts],
  dead_band: u32,
  held: Microvolts?,
  sample: i32,
) -> Microvolts {
  require pitches.size > 0

  claim pitches.has(result)
  claim if are_rising(pitches) {
    every note, pitch in pitches {
      if pitch == result {
        (held is not none or is_nearest(pitches, note, sample)) and every previous, own in pitches {
          held != own or follows(pitches, dead_band, previous, sample, note)
        }
      }
    }
  }

  lowest = nearest(pitches, Int(sample) - Int(dead_band))
  highest = nearest(pitches, Int(sample) + Int(dead_band))
  if held is some(pitch) and pitches.has(pitch) and lowest <= pitch <= highest { return pitch }
  nearest(pitches, sample)
}

// Returns the allowed pitch that's the same note as an earlier one, perhaps from another tuning.
fn same_note(pitches: [Microvolts], earlier: Microvolts) -> Microvolts? {
  require pitches.size > 0

  claim if result is some(pitch) { pitches.has(pitch) }
  claim if are_rising(pitches) {
    every note, pitch in pitches { (result == pitch) == is_same_note(pitches, note, earlier) }
  }

  closest = nearest(pitches, earlier)
  if (closest - earlier).abs() <= 2 { closest } else { none }
}

// Returns the pitch that's closest to a voltage, or the lower of two that are as close.
pub fn nearest(pitches: [Microvolts], voltage: Int) -> Microvolts {
  require pitches.size > 0

  claim pitches.has(result)
  claim every other in pitches { is_on_its_side(voltage, result, other) }
  claim if are_rising(pitches) {
    every note, pitch in pitches { (pitch == result) == is_nearest(pitches, note, voltage) }
  }

  claim if are_rising(pitches) { result == pitches[nearest_note(pitches, voltage)] }

  var best = pitches[0]
  for at, pitch in pitches {
    invariant pitches.has(best)
    invariant every other in pitches[..at] { is_on_its_side(voltage, best, other) }

    if ((pitch - voltage).abs(), pitch) < ((best - voltage).abs(), best) { best = pitch }
  }

  proof if are_rising(pitches) and pitches.find(best) is some(note) {
    prove is_nearest(pitches, note, voltage)
    one_note_is_nearest(pitches, note, voltage)
  }

  best
}

// Returns the indexes of the first and last notes that are in the output's range.
fn playable_ends(notes: [PlainNote]) -> (Size, Size) {
  claim playable_in(notes) == Playable { lowest: result.0, highest: result.1 }
  claim result.0 <= result.1 < notes.size

  lowest = notes.find_where(note => note.code is not none) else panic("a note is in range")
  highest = notes.find_last_where(note => note.code is not none) else panic("a note is in range")
  (lowest, highest)
}

// Returns the index of the pitch that's some steps from a chosen one, or else of the nearest to it
// that's from `lowest` to `highest`.
fn step(
  pitches: [Microvolts],
  chosen: Microvolts,
  shift: i32,
  lowest: Size,
  highest: Size,
) -> Size {
  index = pitches.find(chosen) else panic("the pitch came from this list")
  (index + shift).clamp(lowest, highest)
}

// Lets a pitch be heard, and returns true if it triggers. Only the pitches from `lowest` to
// `highest` can be the same note as the last.
fn Stream.hear(
  edit self,
  pitches: [Microvolts],
  pitch: Microvolts,
  lowest: Size,
  highest: Size,
) -> Bool {
  require lowest <= highest < pitches.size

  claim if are_rising(pitches) {
    every note in lowest..=highest {
      pitches[note] != pitch
        or result != is_same_heard_note(pitches, Playable { lowest, highest }, note, old @heard)
    }
  }

  playable = pitches[lowest..highest + 1]
  prove if are_rising(pitches) { are_rising(playable) }
  prove if are_rising(pitches) {
    every note in lowest..=highest {
      playable[note - lowest] == pitches[note]
        and is_same_note(playable, note - lowest, @heard)
          == is_same_heard_note(pitches, Playable { lowest, highest }, note, @heard)
    }
  }

  goes_on = @heard is some(last) and (last == pitch or same_note(playable, last) == pitch)
  @heard = pitch
  not goes_on
}

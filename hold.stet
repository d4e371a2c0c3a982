// A pitch voltage spends most of its time on one note, and then neither pass is needed.

import ./calibration { Code }
import ./chatter { DeadBand, Window }
import ./rows { half_row, row_size }
import ./scale { Note }
import ./tuning { Tuning }
import ./voltage { no_pitch }

// No dead band is negative, so a hold that has this one is never taken to be up to date.
const out_of_date = -1

// How many samples ahead to start loading. That may be past the end of the block, which does no
// harm, and helps a caller whose blocks are slices of a longer recording.
pub const prefetch_distance = 128

// The note that was chosen last, with all that it takes to go on writing it.
pub type Hold {
  pub readonly window: Window,
  pub readonly note: Note,
  pub readonly code: Code,
  pub readonly pitch: i32,
  // The note's index in the tuning.
  pub readonly index: i32,
  // The dead band that the window was made for.
  dead_band: Int,
}

// Says that all of a hold describes one of this tuning's notes, unless it's out of date.
pub spec fn Hold.belongs_to(self, tuning: Tuning) -> Bool {
  if @dead_band == out_of_date { return true }
  0 <= @index < tuning.pitches.size
    and @note == tuning.lowest_note + @index
    and @code == tuning.codes[@index]
    and @pitch == tuning.pitches[@index]
    and @window.is_around(tuning.pitches, @index, @dead_band)
}

pub inline fn Hold.new(tuning: Tuning, index: i32, dead_band: DeadBand) -> Hold {
  proved require 0 <= index < tuning.pitches.size

  claim never panics
  claim result.belongs_to(tuning) and result.index == index and result.is_up_to_date(dead_band)

  Hold {
    window: Window.around(tuning, index, dead_band),
    note: tuning.lowest_note + index,
    code: tuning.codes[index],
    pitch: tuning.pitches[index],
    index,
    dead_band,
  }
}

// What's held before a stream's first sample.
pub fn Hold.silence() -> Hold {
  window = Window { low: 0, high: -1 }
  Hold { window, note: 0, code: 0, pitch: no_pitch, index: 0, dead_band: out_of_date }
}

pub inline fn Hold.is_silent(self) -> Bool { @pitch == no_pitch }

// Only the pitch of a hold that isn't up to date may be used.
pub inline fn Hold.is_up_to_date(self, dead_band: DeadBand) -> Bool { @dead_band == dead_band }
pub fn Hold.mark_out_of_date(edit self) { @dead_band = out_of_date }

// The pitch last chosen, or none before a stream's first sample.
pub spec fn Hold.chosen_pitch(self) -> Int? {
  if @pitch == no_pitch { none } else { @pitch }
}

// What a block's three outputs hold at some moment.
pub spec data Outputs { notes: List<i32>, codes: List<i32>, triggers: List<Bool> }

pub spec fn Outputs.have_size(self, size: Int) -> Bool {
  @notes.size == size and @codes.size == size and @triggers.size == size
}

pub spec fn Outputs.agree_before(self, earlier: Outputs, end: Int) -> Bool {
  @have_size(earlier.notes.size)
    and earlier.have_size(@notes.size)
    and end <= @notes.size
    and every k in 0..end {
      @notes[k] == earlier.notes[k]
        and @codes[k] == earlier.codes[k]
        and @triggers[k] == earlier.triggers[k]
    }
}

// Says that the note was written from `start` to `end`, and that nothing before that was changed.
pub spec fn Hold.has_filled(self, earlier: Outputs, now: Outputs, start: Int, end: Int) -> Bool {
  0 <= start <= end <= now.notes.size
    and now.agree_before(earlier, start)
    and every k in start..end {
      now.notes[k] == @note and now.codes[k] == @code and not now.triggers[k]
    }
}

// Writes the note a row at a time, for as long as its samples all keep it held. Returns where it
// stopped. Most calls of `process` need only this, so keep it too small to save any registers.
pub simd fn Hold.sustain(
  self,
  samples: [i32],
  edit notes: [Note],
  edit codes: [Code],
  edit triggers: [Bool],
) -> Size {
  require notes.size == samples.size, codes.size == samples.size, triggers.size == samples.size

  spec earlier = old Outputs { notes, codes, triggers }

  claim never panics
  claim @has_filled(earlier, Outputs { notes, codes, triggers }, 0, result)
  claim every k in 0..result { @window.has(samples[k]) }

  @sustain_from(0, samples, edit notes, edit codes, edit triggers)
}

pub inline fn Hold.sustain_from(
  self,
  start: Size,
  samples: [i32],
  edit notes: [Note],
  edit codes: [Code],
  edit triggers: [Bool],
) -> Size {
  require notes.size == samples.size, codes.size == samples.size, triggers.size == samples.size
  proved require start <= samples.size

  spec earlier = old Outputs { notes, codes, triggers }

  claim never panics
  claim @has_filled(earlier, Outputs { notes, codes, triggers }, start, result)
  claim every k in start..result { @window.has(samples[k]) }

  last_start = samples.size - row_size
  var at = start
  while at <= last_start {
    invariant @has_filled(earlier, Outputs { notes, codes, triggers }, start, at)

    // Every sample that has been given the note has kept it held.
    invariant every k in start..at { @window.has(samples[k]) }

    samples.prefetch(at + prefetch_distance)
    halves = (rows.load<half_row>(samples, at), rows.load<half_row>(samples, at + half_row))
    if not @window.has_all(halves.0, halves.1) { break }
    @fill<row_size>(at, edit notes, edit codes, edit triggers)
    at += row_size
  }

  at
}

// Writes the note for one row.
pub inline fn Hold.fill<lanes>(
  self,
  at: Size,
  edit notes: [Note],
  edit codes: [Code],
  edit triggers: [Bool],
) {
  require at + lanes <= notes.size, codes.size == notes.size, triggers.size == notes.size
  proved require lanes % half_row == 0

  spec earlier = old Outputs { notes, codes, triggers }

  claim never panics
  claim @has_filled(earlier, Outputs { notes, codes, triggers }, at, at + lanes)

  rows.store(edit notes, at, [@note; lanes])
  rows.store(edit codes, at, [@code; lanes])
  for k in 0..lanes { triggers[at + k] = false }
}

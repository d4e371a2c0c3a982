// Why one addition settles a row's holds.

part of chatter

spec fn nearer_note(below: Int, past: Int) -> Int {
  if past > 0 { below + 1 } else { below }
}

spec fn farther_note(below: Int, past: Int) -> Int {
  if past > 0 { below } else { below + 1 }
}

spec fn is_in_doubt(dead_band: Int, previous_below: Int, below: Int, past: Int) -> Bool {
  -dead_band < past <= dead_band and 0 <= farther_note(below, past) - previous_below <= 1
}

// Of its two notes, a sample in doubt gets the one that's as odd as the note before it. Any other
// sample gets the nearer.
spec fn has_parity_note(
  dead_band: Int,
  previous: Int,
  previous_below: Int,
  below: Int,
  past: Int,
  note: Int,
) -> Bool {
  if is_in_doubt(dead_band, previous_below, below, past) {
    below <= note <= below + 1 and note % 2 == previous % 2
  } else {
    note == nearer_note(below, past)
  }
}

spec fn keeps_parity(
  dead_band: Int,
  held: Int,
  below: [i32],
  past: [i32],
  notes: [i32],
  k: Int,
) -> Bool {
  require 0 <= k < notes.size, below.size == notes.size, past.size == notes.size

  if k == 0 {
    return has_parity_note(dead_band, held, held, below[k], past[k], notes[k])
  }

  has_parity_note(dead_band, notes[k - 1], below[k - 1], below[k], past[k], notes[k])
}

proof fn parity_settles_row(
  pitches: [Int],
  widest_band: Int,
  dead_band: Int,
  held: Int,
  samples: [i32],
  below: [i32],
  past: [i32],
  notes: [i32],
) {
  require below.size == samples.size, past.size == samples.size, notes.size == samples.size
  require are_rising(pitches), 0 <= dead_band <= widest_band, held >= 0
  require every k, sample in samples { is_place(pitches, widest_band, sample, below[k], past[k]) }
  require every k in 0..samples.size { keeps_parity(dead_band, held, below, past, notes, k) }

  claim every k in 0..samples.size {
    follows_in_row(pitches, dead_band, held, samples, notes, k)
  } by {
    // A sample can only keep one of its own two notes.
    prove every note in 0..pitches.size {
      if keeps(pitches, dead_band, note, samples[k]) { below[k] <= note <= below[k] + 1 }
    }

    // It keeps the farther one just when it's inside the dead band.
    prove keeps(pitches, dead_band, farther_note(below[k], past[k]), samples[k])
      == (-dead_band < past[k] <= dead_band)
  }
}

proof fn bits_of_settled(doubtful: u32, odd: u32, starts_odd: u32, held_back: u32) {
  require starts_odd <= 1, held_back == doubtful & (odd ^ (((odd ^ held_back) <<% 1) | starts_odd))

  claim has_bit(held_back, 0) == (has_bit(doubtful, 0) and has_bit(odd, 0) != (starts_odd == 1))
  claim every k in 1..32 {
    has_bit(held_back, k)
      == (has_bit(doubtful, k)
        and has_bit(odd, k) != (has_bit(odd, k - 1) != has_bit(held_back, k - 1)))
  } by bits
}

proof fn next_set_bit(bits: u32, from: Int) {
  require 0 <= from < 32, bits >> from != 0

  spec next = from + (bits >> from).trailing_zeros()

  claim from <= next < 32 and has_bit(bits, next)
  claim every k in 0..32 { not (from <= k < next and has_bit(bits, k)) }
}

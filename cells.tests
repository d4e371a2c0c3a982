import random

// Takes the degrees of one whole repeat, starting with 0.
fn cells_and_boundaries(degrees: [Int], period: Size) -> (Cells, List<Int>) {
  pitches = copy degrees + [period]
  boundaries = List.filled_by(degrees.size, i => (pitches[i] + pitches[i + 1]) / 2)
  (Cells.new(pitches, boundaries, period), boundaries)
}

fn semitone_cells(semitones: [Int]) -> Cells {
  cells_and_boundaries(semitones.map(semitone => semitone * 83_333), 1_000_000).0
}

test "the usual scales get equal cells, with room for a dead band of 20 mV" {
  scales: List<List<Int>> = [
    List.filled_by(12, i => i),
    [0, 2, 4, 7, 9],
    [0, 2, 4, 5, 7, 9, 11],
    [0, 2, 3, 5, 7, 8, 11],
    [0, 3, 5, 6, 7, 10],
  ]

  cells = semitone_cells(scales[each(0..5)])
  expect cells.layout is :equal(_) and cells.widest_band >= 20_000
}

test "a bunched scale's cells run from note to note" {
  cells = semitone_cells([0, 1, 2, 3])
  expect cells.layout is :between_notes(_) and cells.widest_band == 41_666
}

test "each boundary's widest dead band is inside its own cell" (seed: u64) {
  var rng = random.new(seed)
  period = rng.between(1, if rng.chance(0.5) { 60 } else { 1_000_000_000 })
  var degrees = List.filled_by(rng.below(6), _ => rng.below(period)) + [0]
  degrees.sort()
  degrees.dedup()

  (cells, boundaries) = cells_and_boundaries(degrees, period)
  for cell, boundary in boundaries {
    for voltage in [boundary + 1 - max(cells.widest_band, 1), boundary + cells.widest_band] {
      phase = voltage - cells.origin
      expect 0 <= phase < period and cells.locate([i32(phase)])[0] == cell
    }
  }
}

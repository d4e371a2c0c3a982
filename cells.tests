// Takes the semitones of one octave, starting with 0, for an output of 10 V.
fn semitone_cells(semitones: [Int]) -> Cells {
  pitches = semitones.map(semitone => semitone * 83_333) + [1_000_000]
  boundaries = List.filled_by(semitones.size, i => (pitches[i] + pitches[i + 1]) / 2)
  Cells.new(pitches, boundaries, 1_000_000, 10_000_000)
}

test "the usual scales get equal cells, with room for a dead band of 20 mV" {
  scales: List<List<Int>> = [
    List.filled_by(12, i => i),
    [0, 2, 4, 7, 9],
    [0, 2, 4, 5, 7, 9, 11],
    [0, 2, 3, 5, 7, 8, 11],
    [0, 3, 5, 6, 7, 10],
  ]

  cells = semitone_cells(scales[each(0..5)])
  expect cells.layout is :equal(_) and cells.widest_band >= 20_000
}

test "a bunched scale's cells run from note to note" {
  cells = semitone_cells([0, 1, 2, 3])
  expect cells.layout is :between_notes(_) and cells.widest_band == 41_666
}

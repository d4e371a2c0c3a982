// Helpers for rows, which are the small arrays that stand for vectors.

// How many samples are tested or skipped at once. They fill an AVX-512 vector, and a cache line.
pub const row_size = 16

// These fill an AVX2 vector. Fewer samples than this are taken one at a time.
pub const half_row = row_size / 2

// The most samples that go through the two passes together. Each has a bit in a u32.
pub const double_row = 2 * row_size

// Reads a row from a slice.
pub inline fn load<lanes>(items: [i32], at: Size) -> [i32; lanes] {
  require at + lanes <= items.size

  claim every k in 0..lanes { result[k] == items[at + k] }

  var row = [i32(0); lanes]
  for k in 0..lanes { row[k] = items[at + k] }
  row
}

// Writes half a row at a time, since a caller waits longer to read back a wider store.
pub inline fn store<lanes>(edit items: [i32], at: Size, row: [i32; lanes]) {
  require at + lanes <= items.size, lanes % half_row == 0

  claim every i in 0..items.size {
    items[i] == if at <= i < at + lanes { row[i - at] } else { (old items)[i] }
  }

  for part in 0..lanes by half_row {
    for k in 0..half_row { items[at + part + k] = row[part + k] }
  }
}

// Looks up each index in a table.
pub inline fn gather<lanes>(items: [i32], indexes: [i32; lanes]) -> [i32; lanes] {
  proved require every index in indexes { 0 <= index < items.size }

  claim every k in 0..lanes { result[k] == items[indexes[k]] }

  var row = [i32(0); lanes]
  for k in 0..lanes { row[k] = items[indexes[k]] }
  row
}

// Moves each item up by one lane, and puts `first` in lane 0.
pub inline fn shift_in<lanes>(first: i32, row: [i32; lanes]) -> [i32; lanes] {
  claim every k in 0..lanes {
    result[k] == if k == 0 { first } else { row[k - 1] }
  }

  var shifted = row
  for k in 0..lanes {
    shifted[k] = if k == 0 { first } else { row[k - 1] }
  }

  shifted
}

// Helpers for rows, which are the small arrays that stand for vectors.

// Reads a row from a slice.
pub inline fn load<lanes>(items: [i32], at: Size) -> [i32; lanes] {
  require at + lanes <= items.size

  claim every k in 0..lanes { result[k] == items[at + k] }

  var row = [i32(0); lanes]
  for k in 0..lanes { row[k] = items[at + k] }
  row
}

// Writes a row 8 items at a time, since a caller waits longer to read back a wider store.
pub inline fn store<lanes>(edit items: [i32], at: Size, row: [i32; lanes]) {
  require at + lanes <= items.size, lanes % 8 == 0

  claim every i in 0..items.size {
    items[i] == if at <= i < at + lanes { row[i - at] } else { (old items)[i] }
  }

  for part in 0..lanes by 8 {
    for k in 0..8 { items[at + part + k] = row[part + k] }
  }
}

// Looks up each index in a table.
pub inline fn gather<lanes>(items: [i32], indexes: [i32; lanes]) -> [i32; lanes] {
  proved require every index in indexes { 0 <= index < items.size }

  claim every k in 0..lanes { result[k] == items[indexes[k]] }

  var row = [i32(0); lanes]
  for k in 0..lanes { row[k] = items[indexes[k]] }
  row
}

// Moves each item up by one lane, and puts `first` in lane 0.
pub inline fn shift_in<lanes>(first: i32, row: [i32; lanes]) -> [i32; lanes] {
  claim every k in 0..lanes {
    result[k] == if k == 0 { first } else { row[k - 1] }
  }

  var shifted = row
  for k in 0..lanes {
    shifted[k] = if k == 0 { first } else { row[k - 1] }
  }

  shifted
}

test "every phase is counted right, whether the thresholds are spread out or bunched" {
  period = each(1023, 1024, 1025)
  size = each(0, 1, most_to_scan, most_to_scan + 1, 64)
  spacing = each(1, 3, 16)
  first = each(0, period - 1 - (size - 1) * spacing)

  sorted = List.filled_by(size, i => i32(first + i * spacing))
  thresholds = Thresholds.new(sorted, period)
  for phase in 0..period {
    expect thresholds.count_below([i32(phase)])[0] == sorted.count(threshold => threshold < phase)
  }
}

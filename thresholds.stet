// The ends of the cells in one repeat of an uneven scale, arranged for vectors to search.

import ./rows

// Up to this many, comparing with every threshold is about as fast as looking any up.
const most_to_scan = 16

pub type Thresholds = few(List<i32>) | many(Buckets)

// Divides the repeat into equal buckets, so that a phase is only compared with those near it.
pub type Buckets {
  // A phase's bucket is `phase >> shift`.
  shift: Shift,
  // How many thresholds come before each bucket.
  counts_before: List<i32>,
  // This many rounds of binary search cover the fullest bucket.
  rounds: Shift,
  // The thresholds, and then enough unreachable ones that no search runs off the end.
  padded: List<i32>,
}

type Shift = Int where 0 <= it <= 30

pub fn Thresholds.new(take sorted: List<i32>, period: Size) -> Thresholds {
  if sorted.size <= most_to_scan { return :few(sorted) }

  // This makes two to eight buckets for each threshold, if the period has room for them.
  shift = max(period.bit_width() - sorted.size.bit_width() - 2, 0)
  counts_before = List.filled_by((period >> shift) + 2, bucket => {
    i32(sorted.partition_point(threshold => threshold < (bucket << shift)))
  })

  var fullest = 0
  for i in 1..counts_before.size {
    fullest = max(fullest, Int(counts_before[i] - counts_before[i - 1]))
  }

  rounds = fullest.bit_width()
  sorted.grow_by(1 << rounds, i32.max_value())
  :many(Buckets { shift, counts_before, rounds, padded: sorted })
}

// Counts the thresholds that are below each phase. A phase is from 0 up to the period.
pub inline fn Thresholds.count_below<lanes>(self, phases: [i32; lanes]) -> [i32; lanes] {
  match self {
    :few(thresholds) => scan(thresholds, phases)
    :many(buckets) => buckets.search(phases)
  }
}

// In both of these searches, a count never exceeds the number of thresholds, so it doesn't wrap.
inline fn scan<lanes>(thresholds: [i32], phases: [i32; lanes]) -> [i32; lanes] {
  var counts = [i32(0); lanes]
  for threshold in thresholds {
    for k in 0..lanes { counts[k] = counts[k] +% i32(phases[k] > threshold) }
  }

  counts
}

inline fn Buckets.search<lanes>(self, phases: [i32; lanes]) -> [i32; lanes] {
  var indexes = [i32(0); lanes]
  for k in 0..lanes { indexes[k] = phases[k] >> @shift }
  var counts = rows.gather(@counts_before, indexes)

  for round in reverse 0..@rounds {
    step = i32(1) << round
    for k in 0..lanes { indexes[k] = counts[k] +% (step - 1) }
    probes = rows.gather(@padded, indexes)
    for k in 0..lanes {
      counts[k] = counts[k] +% (if phases[k] > probes[k] { step } else { 0 })
    }
  }

  counts
}

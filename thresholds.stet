// The ends of the cells in one repeat of an uneven scale, arranged for vectors to search.

import ./rows
import ./voltage { max_microvolts }

// Up to this many, comparing with every threshold is about as fast as looking any up.
const most_to_scan = 16

pub type Thresholds = few(List<i32>) | many(Buckets)

// Divides the repeat into equal buckets, so that a phase is only compared with those near it.
pub type Buckets {
  // A phase's bucket is `phase >> shift`.
  shift: Shift,
  // How many thresholds come before each bucket.
  counts_before: List<i32>,
  // This many rounds of binary search cover the fullest bucket.
  rounds: Shift,
  // The thresholds, and then enough unreachable ones that no search runs off the end.
  padded: List<i32>,
}
  claim 0 <= @padded.size - (1 << @rounds) <= max_microvolts, is_in_order(@padded)
  claim every i in @padded.size - (1 << @rounds)..@padded.size { @padded[i] == i32.max_value() }
  claim every bucket, count in @counts_before {
    is_count_below(@padded[..@padded.size - (1 << @rounds)], bucket << @shift, count)
  }

  claim every i in 1..@counts_before.size {
    @counts_before[i] - @counts_before[i - 1] < 1 << @rounds
  }

type Shift = Int where 0 <= it <= 30

spec fn is_in_order(items: [i32]) -> Bool {
  every j in 0..items.size {
    every i in 0..j { items[i] <= items[j] }
  }
}

// Says that `count` of the thresholds are below a phase.
pub spec fn is_count_below(sorted: [i32], phase: Int, count: Int) -> Bool {
  0 <= count <= sorted.size
    and (count == 0 or sorted[count - 1] < phase)
    and (count == sorted.size or phase <= sorted[count])
}

// The thresholds themselves, without any padding.
pub spec fn Thresholds.items(self) -> [i32] {
  match self {
    :few(thresholds) => thresholds
    :many(buckets) => buckets.items()
  }
}

spec fn Buckets.items(self) -> [i32] { @padded[..@padded.size - (1 << @rounds)] }

// Says that any phase from 0 to `highest` can be searched for.
pub spec fn Thresholds.covers(self, highest: Int) -> Bool {
  match self {
    :few(thresholds) => thresholds.size <= most_to_scan and is_in_order(thresholds)
    :many(buckets) => (highest >> buckets.shift) + 1 < buckets.counts_before.size
  }
}

pub fn Thresholds.new(take sorted: List<i32>, period: Size) -> Thresholds {
  proved require is_in_order(sorted), sorted.size <= period <= max_microvolts

  claim never panics
  claim result.items() == old sorted and result.covers(period)

  if sorted.size <= most_to_scan { return :few(sorted) }

  // This makes two to eight buckets for each threshold, if the period has room for them.
  shift = max(period.bit_width() - sorted.size.bit_width() - 2, 0)
  counts_before = List.filled_by((period >> shift) + 2, bucket => {
    i32(sorted.partition_point(threshold => threshold < (bucket << shift)))
  })

  var fullest = 0
  for i in 1..counts_before.size {
    invariant 0 <= fullest <= sorted.size
    invariant every j in 1..i { counts_before[j] - counts_before[j - 1] <= fullest }

    fullest = max(fullest, Int(counts_before[i] - counts_before[i - 1]))
  }

  rounds = fullest.bit_width()
  sorted.grow_by(1 << rounds, i32.max_value())
  :many(Buckets { shift, counts_before, rounds, padded: sorted })
}

// Counts the thresholds that are below each phase. A phase is from 0 up to the period.
pub inline fn Thresholds.count_below<lanes>(self, phases: [i32; lanes]) -> [i32; lanes] {
  proved require every phase in phases { phase >= 0 and @covers(phase) }

  claim never panics
  claim every k in 0..lanes { is_count_below(@items(), phases[k], result[k]) }

  match self {
    :few(thresholds) => scan(thresholds, phases)
    :many(buckets) => buckets.search(phases)
  }
}

inline fn scan<lanes>(thresholds: [i32], phases: [i32; lanes]) -> [i32; lanes] {
  proved require thresholds.size <= most_to_scan, is_in_order(thresholds)

  claim every k in 0..lanes { is_count_below(thresholds, phases[k], result[k]) }

  var counts = [i32(0); lanes]
  for threshold in thresholds {
    for k in 0..lanes { counts[k] = counts[k] +% i32(phases[k] > threshold) }
  }

  counts
}

inline fn Buckets.search<lanes>(self, phases: [i32; lanes]) -> [i32; lanes] {
  proved require every phase in phases {
    phase >= 0 and (phase >> @shift) + 1 < @counts_before.size
  }

  claim never panics
  claim every k in 0..lanes { is_count_below(@items(), phases[k], result[k]) }

  var indexes = [i32(0); lanes]
  for k in 0..lanes { indexes[k] = phases[k] >> @shift }
  var counts = rows.gather(@counts_before, indexes)

  for round in reverse 0..@rounds {
    invariant every k in 0..lanes { @is_within(phases[k], counts[k], 1 << round) }

    step = i32(1) << round
    for k in 0..lanes { indexes[k] = counts[k] +% (step - 1) }
    probes = rows.gather(@padded, indexes)
    for k in 0..lanes {
      counts[k] = counts[k] +% (if phases[k] > probes[k] { step } else { 0 })
    }
  }

  counts
}

// Says that at least `count` thresholds are below a phase, and fewer than `count + width`.
spec fn Buckets.is_within(self, phase: Int, count: Int, width: Int) -> Bool {
  0 <= count <= @items().size
    and (count == 0 or @padded[count - 1] < phase)
    and 1 <= width <= 1 << @rounds
    and phase <= @padded[count + width - 1]
}

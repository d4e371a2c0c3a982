// Decides when a note may change, which is once the voltage has settled, or after a clock's tick.

import ./chatter { DeadBand, Window }
import ./rows { row_size }
import ./rules { is_nearest }
import ./timing_rules { State }
import ./tuning { Tuning }

// In samples.
pub type SettlingTime = Int where 0 <= it <= 1_000_000

// A wait counts the samples that it has taken so far, including the one that began it. A sample
// only looks at a wait of its own kind, which is how switching between the two calls drops the
// other.
pub type Wait = idle | settling(Settling) | after_tick(SettlingTime)

// A wait for the voltage to stay on the note that's nearest to `first_sample`, which began it.
pub data Settling { first_sample: i32, index: i32, waited: SettlingTime }

pub data Timing {
  wait: Wait,
  is_clock_high: Bool,
  // This chooses the next note if the tuning loses the held one between two ticks.
  last_read: i32,
}

// Says that any wait is for the right one of this tuning's notes.
pub spec fn Timing.belongs_to(self, tuning: Tuning) -> Bool {
  if @wait is :settling(wait) {
    is_nearest(tuning.pitches, wait.index, wait.first_sample)
  } else {
    true
  }
}

// What the rules remember, given the pitch last chosen.
pub spec fn Timing.state(self, chosen: Int?) -> State {
  State {
    chosen,
    last_read: @last_read,
    is_clock_high: @is_clock_high,
    wait: match @wait {
      :idle => :idle
      :settling(wait) => :settling(wait.waited, wait.first_sample)
      :after_tick(waited) => :after_tick(waited)
    },
  }
}

// What follows a sample that has no clock, and leaves no wait under way.
pub inline fn Timing.at_rest(last_read: i32) -> Timing {
  Timing { wait: :idle, is_clock_high: false, last_read }
}

// Takes a block that has no settling time and no clock, so that no wait outlasts a sample.
pub inline fn Timing.read_at_once(edit self, samples: [i32]) {
  if samples.size > 0 { self = Timing.at_rest(samples[samples.size - 1]) }
}

// A wait goes on in the new tuning, for whichever note is now nearest to its first sample.
pub fn Timing.retune(edit self, tuning: Tuning) {
  if @wait is :settling(wait) {
    @wait = :settling(Settling { ..wait, index: tuning.nearest(wait.first_sample) })
  }
}

// Takes a sample that has no clock, and doesn't fit the held note. Returns true if its wait is due,
// which ends it.
pub inline fn Timing.settle(
  edit self,
  tuning: Tuning,
  dead_band: DeadBand,
  settling_time: SettlingTime,
  sample: i32,
) -> Bool {
  proved require @belongs_to(tuning)

  wait = match @wait {
    :settling(wait) if Window.around(tuning, wait.index, dead_band).has(sample) => wait
    else => Settling { first_sample: sample, index: tuning.nearest(sample), waited: 0 }
  }

  is_due = wait.waited >= settling_time
  self = Timing.at_rest(sample)
  if not is_due {
    @wait = :settling(Settling { ..wait, waited: wait.waited + 1 })
  }

  is_due
}

// Takes one sample's clock. Returns true if a wait is due at that sample, which ends it.
pub inline fn Timing.follow_clock(edit self, settling_time: SettlingTime, is_high: Bool) -> Bool {
  is_tick = is_high and not @is_clock_high
  @is_clock_high = is_high
  waited = match @wait {
    :after_tick(waited) => waited
    _ if is_tick => 0
    else => {
      @wait = :idle
      return false
    }
  }

  is_due = waited >= settling_time
  @wait = if is_due { :idle } else { :after_tick(waited + 1) }
  is_due
}

// Takes the clock for a row of samples, if it doesn't change in them and none of them is read.
// Otherwise it changes nothing, and returns false.
pub inline fn Timing.skip_row(
  edit self,
  settling_time: SettlingTime,
  clock: [Bool],
  at: Size,
) -> Bool {
  require at + row_size <= clock.size

  var has_edge = false
  for k in 0..row_size { has_edge |= clock[at + k] != @is_clock_high }
  if has_edge { return false }

  if @wait is :after_tick(waited) {
    if waited + row_size > settling_time { return false }
    @wait = :after_tick(waited + row_size)
  } else {
    @wait = :idle
  }

  true
}

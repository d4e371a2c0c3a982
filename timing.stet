// Decides when a note may change, which is once the voltage has settled.

import ./chatter { DeadBand, Window }
import ./tuning { Tuning }

// In samples.
pub type SettlingTime = Int where 0 <= it <= 1_000_000

// `waited` counts the samples that a wait has taken so far, including the one that began it.
pub type Wait = idle | settling(Settling)

// A wait for the voltage to stay on the note that's nearest to `first_sample`, which began it.
pub data Settling { first_sample: i32, index: i32, waited: SettlingTime }

pub type Timing { pub readonly wait: Wait }

// No wait is under way.
pub inline fn Timing.at_rest() -> Timing { Timing { wait: :idle } }

// A wait goes on in the new tuning, for whichever note is now nearest to its first sample.
pub fn Timing.retune(edit self, tuning: Tuning) {
  if @wait is :settling(wait) {
    @wait = :settling(Settling { ..wait, index: tuning.nearest(wait.first_sample) })
  }
}

// Takes a sample that doesn't fit the held note. Returns true if its wait is due, which ends it.
pub inline fn Timing.settle(
  edit self,
  tuning: Tuning,
  dead_band: DeadBand,
  settling_time: SettlingTime,
  sample: i32,
) -> Bool {
  wait = match @wait {
    :settling(wait) if Window.around(tuning, wait.index, dead_band).has(sample) => wait
    else => Settling { first_sample: sample, index: tuning.nearest(sample), waited: 0 }
  }

  is_due = wait.waited >= settling_time
  @wait = if is_due { :idle } else { :settling(Settling { ..wait, waited: wait.waited + 1 }) }
  is_due
}

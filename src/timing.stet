// Whether she stopped when she should have. This module only sees her samples, her clock and the
// threshold, so neither an unturned leaf nor her answer can affect it.
import ./standing
import ./threshold { Threshold }
import ./visit { Sample }

// She may go on for this long once she has seen enough.
pub const grace = 3m

// With this much left, it's worth sampling more.
pub const useful_time = 3m

pub type Timing =
  | late(leaf: Size, overrun: Duration)
  | good(time_left: Duration)
  | early(time_left: Duration)
  | ran_out

pub fn of(samples: [Sample], time_left: Duration, threshold: Threshold) -> Timing {
  // If she's late, it's by the time since the first leaf with which she had seen enough.
  claim if result is :late(leaf, overrun) {
    1 <= leaf <= samples.size
      and standing.of(samples[..leaf], threshold) == :enough
      and (every earlier in 1..leaf { standing.of(samples[..earlier], threshold) != :enough })
      and overrun == samples[leaf - 1].time_left - time_left
      and overrun > 3m
  }

  // Otherwise there was no such leaf, or she stopped within three minutes of it.
  claim if result is not :late(_, _) {
    every leaf in 1..=samples.size {
      if standing.of(samples[..leaf], threshold) == :enough
          and (every earlier in 1..leaf { standing.of(samples[..earlier], threshold) != :enough }) {
        samples[leaf - 1].time_left - time_left <= 3m
      }
    }
  }

  spec has_seen_enough = standing.of(samples, threshold) == :enough
  claim if result is :good(left) { has_seen_enough and left == time_left }
  claim if result is :early(left) { not has_seen_enough and left == time_left and left >= 3m }
  claim if result is :ran_out { not has_seen_enough and time_left < 3m }

  if first_enough(samples, threshold) is some(leaf) {
    overrun = samples[leaf - 1].time_left - time_left
    if overrun > grace { return :late(leaf, overrun) }
  }

  if standing.of(samples, threshold) == :enough { return :good(time_left) }
  if time_left >= useful_time { :early(time_left) } else { :ran_out }
}

// Returns the number that her notebook showed when she had first seen enough.
fn first_enough(samples: [Sample], threshold: Threshold) -> Size? {
  for leaf in 1..=samples.size {
    if standing.of(samples[..leaf], threshold) == :enough { return leaf }
  }

  none
}

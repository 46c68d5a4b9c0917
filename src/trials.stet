// Separates a good route from a lucky one, by turning the same leaves in many other yards.
import ./exercise { Exercise }
import ./layout { Leaf }
import ./tally { Tally }
import ./threshold { Threshold }
import ./yard { Yard }

pub const trial_count = 100

// These are the same for every review of an exercise, so its scores can be compared. Their numbers
// are negative, so she never walks one of them.
pub fn trial_yards(chosen: Exercise) -> List<Yard> {
  claim result.size == trial_count
  claim every trial, yard in result { identical(yard, chosen.grow(-1 - trial)) }

  List.filled_by(trial_count, trial => chosen.grow(-1 - trial))
}

// Counts the yards in which these leaves point to the right answer.
pub fn times_right(leaves: [Leaf], yards: [Yard], threshold: Threshold) -> Size {
  yards.count(trial => {
    estimate = Tally.from_counts(leaves.map(leaf => trial.insects_on(leaf)))
    threshold.decide(estimate) == threshold.decide(trial.truth())
  })
}

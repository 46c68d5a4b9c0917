// The rule that says what a yard needs.
import ./tally { Tally }

pub table Decision | title: Str {
  treat            | "Treat"
  wait             | "Wait"
  come_back        | "Return"
}

pub type Level = Int where 1 <= it <= 100

pub data Threshold {
  // A yard whose average reaches this can't just be left.
  aphids_per_leaf: Level,
  // Ladybugs can catch up if there's at least one for this many aphids.
  aphids_per_ladybug: Level,
}

// Returns what these counts call for, or none if no leaf was counted.
pub fn Threshold.decide(self, tally: Tally) -> Decision? {
  claim (result is none) == (tally.leaves == 0)

  // Nobody is told to leave a yard that has reached the threshold, or to act on one that hasn't.
  claim if tally.leaves > 0 {
    (result == :wait) == (tally.aphids / tally.leaves < @aphids_per_leaf)
  }

  // Nobody is told to spray ladybugs that could do the job, or to count on too few.
  claim if result == :treat { tally.ladybugs < tally.aphids.ceil_div(@aphids_per_ladybug) }
  claim if result == :come_back { tally.ladybugs >= tally.aphids.ceil_div(@aphids_per_ladybug) }

  if tally.leaves == 0 { return none }
  if tally.aphids < @aphids_per_leaf * tally.leaves { return :wait }
  if tally.aphids <= @aphids_per_ladybug * tally.ladybugs { :come_back } else { :treat }
}

// The rounded figures on the screen are never on the other side of a line from the exact ones.
pub proof fn rounding_agrees(threshold: Threshold, tally: Tally) {
  claim if tally.average_tenths() is some(tenths) {
    (tenths < 10 * threshold.aphids_per_leaf) == (threshold.decide(tally) == :wait)
  }

  claim if threshold.decide(tally) is some(decision) and decision != :wait {
    (decision == :come_back)
      == (tally.aphids_per_ladybug() is some(ratio) and ratio <= threshold.aphids_per_ladybug)
  }
}

test "a count that's exactly on a line has reached it" {
  threshold = Threshold { aphids_per_leaf: 8, aphids_per_ladybug: 20 }
  expect threshold.decide(Tally { leaves: 10, aphids: 79, ladybugs: 0 }) == :wait
  expect threshold.decide(Tally { leaves: 10, aphids: 79, ladybugs: 50 }) == :wait
  expect threshold.decide(Tally { leaves: 10, aphids: 80, ladybugs: 3 }) == :treat
  expect threshold.decide(Tally { leaves: 10, aphids: 80, ladybugs: 4 }) == :come_back
  expect threshold.decide(Tally { leaves: 10, aphids: 81, ladybugs: 4 }) == :treat
}

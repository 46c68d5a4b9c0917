// What one walk found, whether it was hers or a standard pattern's.
import ./coverage { Coverage }
import ./layout { Leaf, Plant }
import ./tally { Tally }
import ./threshold { Decision, Threshold }
import ./visit { Visit }

pub data Survey {
  route: List<Plant>,
  leaves: List<Leaf>,
  estimate: Tally,
  // What the sample called for, or none if no leaf was turned.
  suggested: Decision?,
  coverage: Coverage,
}

pub fn Survey.new(ended: Visit, threshold: Threshold) -> Survey {
  claim result.route == ended.route and result.leaves == ended.sampled_leaves()
  claim result.estimate == ended.tally() and result.suggested == threshold.decide(ended.tally())
  claim result.coverage == coverage.measure(ended.sampled_leaves())

  leaves = ended.sampled_leaves()
  estimate = ended.tally()
  Survey {
    route: ended.route,
    leaves,
    estimate,
    suggested: threshold.decide(estimate),
    coverage: coverage.measure(leaves),
  }
}

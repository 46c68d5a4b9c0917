// Judges a visit that has ended. Its answer and its coverage are separate findings.
import ./coverage { Coverage }
import ./tally { Tally }
import ./threshold { Decision, Threshold }
import ./visit { Visit }

pub data Verdict {
  decision: Decision,
  truth: Tally,
  // What the whole yard called for.
  needed: Decision,
  estimate: Tally,
  // What her sample called for, or none if she turned no leaf.
  suggested: Decision?,
  coverage: Coverage,
}

pub fn judge(ended: Visit, threshold: Threshold, decision: Decision) -> Verdict {
  claim result.truth == ended.true_yard().truth() and result.estimate == ended.tally()

  // Her sample has no say in whether she's right.
  claim result.is_right() == (threshold.decide(ended.true_yard().truth()) == decision)

  // Her answer has no say in whether she covered the yard.
  claim result.coverage == coverage.measure(ended.sampled_leaves())

  truth = ended.true_yard().truth()
  needed = threshold.decide(truth) else panic("a yard has leaves")
  estimate = ended.tally()
  Verdict {
    decision,
    truth,
    needed,
    estimate,
    suggested: threshold.decide(estimate),
    coverage: coverage.measure(ended.sampled_leaves()),
  }
}

pub fn Verdict.is_right(self) -> Bool { @decision == @needed }

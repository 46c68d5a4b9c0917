// Judges a visit that has ended. Its answer, its coverage and its timing are separate findings.
import ./coverage
import ./margin { Margin }
import ./standing { Standing }
import ./survey { Survey }
import ./tally { Tally }
import ./threshold { Decision, Threshold }
import ./timing { Timing }
import ./visit { Visit }

pub data Verdict {
  decision: Decision,
  truth: Tally,
  // What the whole yard called for.
  needed: Decision,
  found: Survey,
  margin: Margin?,
  standing: Standing,
  timing: Timing,
}

pub fn judge(ended: Visit, threshold: Threshold, decision: Decision) -> Verdict {
  claim result.truth == ended.true_yard().truth() and result.found.estimate == ended.tally()
  claim result.decision == decision
  claim threshold.decide(result.truth) == result.needed

  // Her sample points to an answer unless she turned no leaf.
  claim (result.found.suggested is none) == ended.samples.is_empty()

  // Her sample has no say in whether she's right.
  claim result.is_right() == (threshold.decide(ended.true_yard().truth()) == decision)

  // Her answer has no say in whether she covered the yard.
  claim result.found.coverage == coverage.measure(ended.sampled_leaves())

  // Neither her answer nor an unturned leaf has a say in how sure she could be, or in her timing.
  claim result.margin == margin.of(ended.samples, threshold)
  claim result.standing == standing.of(ended.samples, threshold)
  claim result.timing == timing.of(ended.samples, ended.time_left, threshold)

  // Her standing never contradicts the finding on coverage.
  claim (result.standing == :not_covered) == not result.found.coverage.is_good()

  truth = ended.true_yard().truth()
  needed = threshold.decide(truth) else panic("a yard has leaves")
  Verdict {
    decision,
    truth,
    needed,
    found: Survey.new(ended, threshold),
    margin: margin.of(ended.samples, threshold),
    standing: standing.of(ended.samples, threshold),
    timing: timing.of(ended.samples, ended.time_left, threshold),
  }
}

pub fn Verdict.is_right(self) -> Bool { @decision == @needed }

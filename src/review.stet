// All that the review shows, which is worked out once, when she recommends.
import ./exercise { Exercise }
import ./outing { Outing }
import ./threshold { Decision }
import ./verdict { Verdict, judge }

pub data Review { exercise: Exercise, yard_number: Int, verdict: Verdict }

pub fn Review.new(ended: Outing, decision: Decision) -> Review {
  claim result.verdict == judge(ended.visit, ended.exercise.threshold(), decision)

  Review {
    exercise: ended.exercise,
    yard_number: ended.yard_number,
    verdict: judge(ended.visit, ended.exercise.threshold(), decision),
  }
}

// All that the review shows, which is worked out once when she recommends, and where she is in it.
import ./exercise { Exercise }
import ./heat { Layer }
import ./outing { Outing }
import ./patterns { Pattern }
import ./survey { Survey }
import ./threshold { Decision, Threshold }
import ./trials
import ./verdict { Verdict, judge }
import ./yard { Yard }

pub type Page = findings | map
pub data Walk { title: Text, survey: Survey, trials_right: Size }

pub data Review {
  exercise: Exercise,
  yard_number: Int,
  yard: Yard,
  verdict: Verdict,
  // Hers comes first, and then the standard patterns.
  walks: List<Walk>,
  page: Page = :findings,
  selected_walk: Size = 0,
  layer: Layer = :aphids,
}

pub fn Review.new(ended: Outing, decision: Decision) -> Review {
  claim result.verdict == judge(ended.visit, ended.exercise.threshold(), decision)

  threshold = ended.exercise.threshold()
  judged = judge(ended.visit, threshold, decision)
  yards = trials.trial_yards(ended.exercise)
  var walks: List<Walk> = [Walk.new("Your walk", judged.found, yards, threshold)]
  for pattern in Pattern.all {
    walked = pattern.walk(ended.visit.true_yard(), ended.visit.allowance)
    walks.push(Walk.new(pattern.title, Survey.new(walked, threshold), yards, threshold))
  }

  Review {
    exercise: ended.exercise,
    yard_number: ended.yard_number,
    yard: ended.visit.true_yard(),
    verdict: judged,
    walks,
  }
}

fn Walk.new(title: Str, take found: Survey, yards: [Yard], threshold: Threshold) -> Walk {
  trials_right = trials.times_right(found.leaves, yards, threshold)
  Walk { title, survey: found, trials_right }
}

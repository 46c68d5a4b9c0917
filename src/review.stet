// All that the review shows, which is worked out once when she recommends, and where she is in it.
import ./exercise { Exercise }
import ./heat { Layer }
import ./outing { Outing, YardNumber }
import ./patterns { Pattern }
import ./survey { Survey }
import ./threshold { Decision, Threshold }
import ./trials
import ./verdict { Verdict, judge }
import ./yard { Yard }

pub type Page = findings | map
pub data Walk { title: Text, survey: Survey, trials_right: Size }

pub data Review {
  exercise: Exercise,
  yard_number: YardNumber,
  yard: Yard,
  verdict: Verdict,
  // Hers comes first, and then the standard patterns.
  walks: List<Walk>,
  page: Page = :findings,
  selected_walk: Size = 0,
  layer: Layer = :aphids,
}

pub fn Review.new(ended: Outing, decision: Decision) -> Review {
  claim result.verdict == judge(ended.visit, ended.exercise.threshold(), decision)
  claim result.exercise == ended.exercise and result.yard_number == ended.yard_number
  claim identical(result.yard, ended.visit.true_yard())
  claim result.judges(ended)

  // Her walk comes first. Then each pattern walks her yard, with her allowance.
  claim result.walks.size == 1 + Pattern.all.size and result.walks[0].survey == result.verdict.found
  claim every at, pattern in Pattern.all {
    result.walks[at + 1].title == pattern.title
      and result.walks[at + 1].survey == Survey.new(
        pattern.walk(ended.visit.true_yard(), ended.visit.allowance),
        ended.exercise.threshold(),
      )
  }

  // Every route is scored on its own leaves, by the yards and the threshold of her exercise.
  claim every walk in result.walks {
    walk.trials_right == trials.times_right(
      walk.survey.leaves,
      trials.trial_yards(ended.exercise),
      ended.exercise.threshold(),
    )
  }

  threshold = ended.exercise.threshold()
  judged = judge(ended.visit, threshold, decision)
  yards = trials.trial_yards(ended.exercise)
  var walks: List<Walk> = [Walk.new("Your walk", judged.found, yards, threshold)]
  for pattern in Pattern.all {
    walked = pattern.walk(ended.visit.true_yard(), ended.visit.allowance)
    walks.push(Walk.new(pattern.title, Survey.new(walked, threshold), yards, threshold))
  }

  Review {
    exercise: ended.exercise,
    yard_number: ended.yard_number,
    yard: ended.visit.true_yard(),
    verdict: judged,
    walks,
  }
}

// Whether the answer was judged by this outing's threshold and by the whole of its yard.
pub spec fn Review.judges(self, walked: Outing) -> Bool {
  @exercise == walked.exercise
    and identical(@yard, walked.visit.true_yard())
    and @verdict.truth == @yard.truth()
    and walked.exercise.threshold().decide(@verdict.truth) == @verdict.needed
}

// Whether the two differ only in where she's looking.
pub spec fn Review.has_findings_of(self, other: Review) -> Bool {
  identical(self, Review { ..other, page: @page, selected_walk: @selected_walk, layer: @layer })
}

fn Walk.new(title: Str, take found: Survey, yards: [Yard], threshold: Threshold) -> Walk {
  trials_right = trials.times_right(found.leaves, yards, threshold)
  Walk { title, survey: found, trials_right }
}

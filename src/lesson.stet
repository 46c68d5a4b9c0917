// What the review tells her to learn from her visit.
import ./standing
import ./threshold { Decision, Threshold }
import ./timing { Timing }
import ./verdict { Verdict, judge }
import ./visit { Visit }

// A sample with good coverage can still be biased, so no message calls one fair or unlucky.
pub table Lesson | message: Str {
  well_done      | "That's good scouting: you covered the yard, and followed your sample."
  too_long       | "You were right, but you went on too long. Stop once you've seen enough."
  right_anyway   | "You were right, though your sample pointed the other way."
  misled         | "Your sample misled you. That can be chance, or where you chose to sample."
  too_close      | "Your sample was too close to call. Use your time to sample more plants."
  ran_short      | "Your time ran short, and your sample was still too close to call."
  lucky          | "You were right, but don't count on it. Spread your sample evenly next time."
  poor_sample    | "Your sample didn't stand for the yard. Spread it evenly through every block."
  misread        | "Your own sample pointed to the right answer. Check it against the threshold."
  both_wrong     | "Your sample pointed the wrong way, and your answer didn't follow it either."
  guessed        | "You turned no leaf, so your answer was a guess. Sample the yard next time."
}

// The answer that her sample pointed to, and what she did with it.
type Suggestion = followed | right_but_ignored | wrong_and_ignored | no_sample
type CoverageFinding = covered | poor
type AnswerFinding = right | wrong

// Who gets each lesson. The first row that matches wins.
table choose(
  suggestion: Suggestion,
  coverage: CoverageFinding,
  answer: AnswerFinding,
  timing: Timing,
) -> Lesson {
  :no_sample         | _        | _      | _                       => :guessed
  :right_but_ignored | _        | _      | _                       => :misread
  _                  | :poor    | :right | _                       => :lucky
  _                  | :poor    | :wrong | _                       => :poor_sample
  :wrong_and_ignored | :covered | :right | _                       => :right_anyway
  :wrong_and_ignored | :covered | :wrong | _                       => :both_wrong
  :followed          | :covered | _      | :early(_)               => :too_close
  :followed          | :covered | :right | :good(_) or :ran_out    => :well_done
  :followed          | :covered | :right | :late(_, _)             => :too_long
  :followed          | :covered | :wrong | :good(_) or :late(_, _) => :misled
  :followed          | :covered | :wrong | :ran_out                => :ran_short
}

pub fn of(judged: Verdict) -> Lesson {
  spec has_covered = judged.found.coverage.is_good()
  spec has_followed_sample = judged.found.suggested == judged.decision

  // If she covered the yard and followed her sample, her lesson goes by her answer and her timing.
  spec is_sound = has_covered and has_followed_sample
  spec is_led_right = is_sound and judged.is_right()
  spec is_led_wrong = is_sound and not judged.is_right()
  claim (result == :too_close) == (is_sound and judged.timing is :early(_))
  claim (result == :well_done) == (is_led_right and judged.timing is :good(_) | :ran_out)
  claim (result == :too_long) == (is_led_right and judged.timing is :late(_, _))
  claim (result == :misled) == (is_led_wrong and judged.timing is :good(_) | :late(_, _))
  claim (result == :ran_short) == (is_led_wrong and judged.timing is :ran_out)

  // No lesson contradicts the findings on her answer, her coverage or her sample.
  claim result is :too_close | :guessed
    or (result is :well_done | :too_long | :right_anyway | :lucky) == judged.is_right()
  claim if result is :lucky | :poor_sample { not has_covered }
  claim if result == :misread { judged.found.suggested == judged.needed }
  claim if result is :right_anyway | :poor_sample | :both_wrong {
    judged.found.suggested != judged.needed
  }

  // Whichever lesson has these words, she never reads them if she was early or late.
  claim if result.message.contains("good scouting") { judged.timing is :good(_) | :ran_out }

  // She's told that she guessed just when she has no sample, and then no lesson speaks of one.
  spec has_no_sample = judged.found.suggested is none
  claim (result == :guessed) == has_no_sample
  claim if has_no_sample { not result.message.contains("sample") }

  choose(
    suggestion_in(judged),
    if judged.found.coverage.is_good() { :covered } else { :poor },
    if judged.is_right() { :right } else { :wrong },
    judged.timing,
  )
}

fn suggestion_in(judged: Verdict) -> Suggestion {
  suggested = judged.found.suggested else return :no_sample
  if suggested == judged.decision { return :followed }
  if suggested == judged.needed { :right_but_ignored } else { :wrong_and_ignored }
}

// Nobody is told to sample more unless her sample was too close to call, and she had time to.
pub proof fn advice_can_be_followed(ended: Visit, threshold: Threshold, decision: Decision) {
  claim if judge(ended, threshold, decision) returns judged and of(judged) == :too_close {
    judged.standing is :aphids_close | :ladybugs_close and ended.time_left >= 3m
  }
}

// Nobody is told that her time ran short on a close sample unless both are true.
pub proof fn time_was_short(ended: Visit, threshold: Threshold, decision: Decision) {
  claim if judge(ended, threshold, decision) returns judged and of(judged) == :ran_short {
    judged.standing is :aphids_close | :ladybugs_close and ended.time_left < 3m
  }
}

// However she spends her time, she's never excused unless she has seen enough, or once had.
pub proof fn excuse_is_earned(ended: Visit, threshold: Threshold, decision: Decision) {
  claim if judge(ended, threshold, decision) returns judged and of(judged) == :misled {
    judged.standing == :enough or any leaves in 1..=ended.samples.size {
      standing.of(ended.samples[..leaves], threshold) == :enough
    }
  }
}

// The screen that follows her recommendation.
import extra/term_ui as ui
import ./palette
import ./review { Review }
import ./threshold { Threshold }
import ./verdict { Verdict }
import ./wording

pub fn show(shown: Review) {
  ui.label("Review of {shown.exercise.title}, yard {shown.yard_number}", style: palette.heading)
  ui.column(gap: 1, padding: (0, 1), () => answer(shown.verdict, shown.exercise.threshold()))
  ui.spacer()
  ui.label("n new yard  m menu  q quit", style: palette.faint)
}

fn finding(topic: Str, outcome: Str, is_good: Bool, details: [Text]) {
  ui.row(() => {
    style = if is_good { palette.heading } else { palette.warning }
    ui.label("{topic}: {outcome}", style: style, width: :fixed(16))
    ui.column(width: :fill, () => for detail in details { ui.text(detail) })
  })
}

fn answer(judged: Verdict, threshold: Threshold) {
  said = "You said {judged.decision.title}"
  needed = judged.needed.title
  outcome = if judged.is_right() { "right" } else { "wrong" }
  finding("Answer", outcome, judged.is_right(), [
    if judged.is_right() {
      "{said}, as the threshold does."
    } else {
      "{said}, but the threshold says {needed}."
    },
    "Threshold: {threshold.aphids_per_leaf} aphids a leaf, 1 ladybug per {threshold.aphids_per_ladybug} aphids",
    "The yard:  {wording.summary(judged.truth)}",
    "You found: {wording.summary(judged.estimate)}",
  ])
}

// The card that explains how to tell when she has seen enough. It's given nothing of her visit.
import extra/term_ui as ui
import ./palette
import ./standing { Standing, highest_close_ratio, lowest_close_ratio }
import ./timing { grace, useful_time }
import ./wording { clock, coverage_standard }

const margin_rule = """
  Your margin is the aphid threshold divided by the square root of the number of different plants that you've sampled, rounded up to a tenth. It's a rule of thumb for teaching. The truth may lie outside it, and a scout who has seen enough can still be wrong.
  """

// Returns true when she closes it.
pub fn show() -> Bool {
  claim never uses ui.quit

  ui.label("When have you seen enough?", style: palette.heading)
  ui.column(gap: 1, () => {
    ui.text(margin_rule)
    standings()
    timings()
    ui.text(coverage_standard)
  })

  ui.spacer()
  ui.label("Any key closes this card. It costs no time.", style: palette.faint)

  var is_closed = false
  ui.intercept_keys(event => {
    is_closed = event is :key(_, _) and event is not :key(:char('c'), :ctrl)
    is_closed
  })

  is_closed
}

fn standings() {
  ui.column(() => {
    ui.label("Your standing is the first of these that applies, by the numbers that you see:")
    for listed in Standing.all { entry(listed.title, 28, meaning(listed)) }
  })
}

fn meaning(listed: Standing) -> Text {
  match listed {
    :not_covered => "Your coverage is poor."
    :aphids_close => "Your average plus the margin reaches the threshold, and your average minus the margin doesn't."
    :ladybugs_close => "Your average reaches the threshold, and you have from {lowest_close_ratio} to {highest_close_ratio} aphids per ladybug."
    :enough => "You've seen enough. A later leaf can undo that."
  }
}

fn timings() {
  ui.column(() => {
    ui.label("Your timing is the first of these that applies when you recommend:")
    entry("Late", 9, "You went on for over {clock(grace)} after you had first seen enough.")
    entry("Good", 9, "You've seen enough.")
    entry("Early", 9, "You haven't seen enough, and have {clock(useful_time)} or more left.")
    entry("Ran out", 9, "You haven't seen enough, but have little or no time left.")
  })
}

fn entry(term: Str, term_width: Size, explanation: Str) {
  ui.row(() => {
    ui.label(term, style: palette.strong, width: :fixed(term_width))
    ui.column(width: :fill, () => ui.text(explanation))
  })
}

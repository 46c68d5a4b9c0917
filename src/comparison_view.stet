// The review's table, which sets her walk and the standard patterns beside the truth.
import extra/term_ui as ui
import extra/tui { Run }
import ./palette
import ./review { Review, Walk }
import ./tally { Tally }
import ./threshold { Threshold }
import ./trials { trial_count }
import ./wording

// A bar is this long at the threshold, and has room for three times that.
const cells_to_threshold = 6
const bar_cells = 3 * cells_to_threshold

pub fn show(shown: Review) {
  threshold = shown.exercise.threshold()
  ui.column(() => {
    ui.label(
      "Route       Leaves  Aphids a leaf (│ is {threshold.aphids_per_leaf})".pad_end(45)
        + "Points to  Coverage   Reliability",
      style: palette.faint,
    )
    ui.styled_text(
      measurements("The truth", shown.verdict.truth, threshold)
        + [Run { text: shown.verdict.needed.title, style: palette.strong }]
    )
    for walk in shown.walks { walk_line(walk, shown, threshold) }
    ui.label(
      "Reliability is how often the same leaves point the right way in other yards.",
      style: palette.faint,
    )
  })
}

fn walk_line(walk: Walk, shown: Review, threshold: Threshold) {
  found = walk.survey
  is_covered = found.coverage.is_good()
  suggestion = if found.suggested is some(decision) { decision.title } else { "nothing" }
  ui.styled_text(
    measurements(walk.title, found.estimate, threshold) + [
      marked(suggestion, found.suggested == shown.verdict.needed),
      marked(if is_covered { "good" } else { "poor" }, is_covered),
      Run { text: "{walk.trials_right} of {trial_count}".pad_start(11) },
    ]
  )
}

fn marked(word: Str, is_good: Bool) -> Run {
  mark = if is_good { "✓" } else { "✗" }
  Run { text: "{mark} {word}".pad_end(11), style: if is_good { palette.good } else { palette.bad } }
}

fn measurements(title: Str, counted: Tally, threshold: Threshold) -> List<Run> {
  leaves = "{counted.leaves}".pad_start(6)
  [
    Run { text: "{title.pad_end(12)}{leaves}{wording.average(counted).pad_start(6)} " },
    Run { text: "{bar(counted, threshold)} ", style: palette.measure },
  ]
}

// The bar only touches the line if the average has reached the threshold.
fn bar(counted: Tally, threshold: Threshold) -> Text {
  tenths = counted.average_tenths() else 0
  length = tenths * cells_to_threshold / (10 * threshold.aphids_per_leaf)
  var drawn = ""
  for cell in 0..bar_cells {
    if cell == cells_to_threshold { drawn.add("│") }
    is_cut_short = cell == bar_cells - 1 and length > bar_cells
    drawn.add(if is_cut_short { "»" } else if cell < length { "■" } else { " " })
  }

  drawn
}

test "a bar touches the line at the threshold, and shows when it's cut short" {
  threshold = Threshold { aphids_per_leaf: 8, aphids_per_ladybug: 20 }
  bars = [79, 80, 240, 900].map(aphids => bar(Tally { leaves: 10, aphids, ladybugs: 0 }, threshold))
  expect bars[0].trim() == "■■■■■ │" and bars[1].trim() == "■■■■■■│"
  expect bars[2] == "■■■■■■│■■■■■■■■■■■■" and bars[3] == "■■■■■■│■■■■■■■■■■■»"
}

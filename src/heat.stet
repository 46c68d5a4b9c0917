// How the map marks a plant by its aphids.
import extra/term_ui as ui
import extra/tui { Run, Style }
import ./palette
import ./tally { Tally }
import ./threshold { Threshold }

// A level starts at this many halves of the threshold.
pub table Heat | halves: Int | mark: Str | shade: u8 {
  light        | 0           | "."       | 22
  building     | 1           | "o"       | 64
  over         | 2           | "O"       | 130
  heavy        | 4           | "#"       | 124
}

// Returns none if no leaf was counted.
pub fn of(counted: Tally, threshold: Threshold) -> Heat? {
  if counted.leaves == 0 { return none }
  Heat.all.last_where(
    level => 2 * counted.aphids >= level.halves * threshold.aphids_per_leaf * counted.leaves
  )
}

pub fn Heat.style(self) -> Style {
  Style { color: :numbered(231), background: :numbered(@shade) }
}

pub fn show_legend(threshold: Threshold) {
  var runs: List<Run> = [Run { text: "Aphids a leaf: ", style: palette.faint }]
  for level in Heat.all {
    lowest = F64(level.halves * threshold.aphids_per_leaf) / 2.0
    runs.push(Run { text: level.mark, style: level.style() })
    runs.push(Run { text: " {lowest}+  ", style: palette.faint })
  }

  ui.styled_text(runs)
}

test "a plant is marked as over once it reaches the threshold" {
  threshold = Threshold { aphids_per_leaf: 5, aphids_per_ladybug: 20 }
  levels =
    [0, 4, 5, 9, 10, 19, 20].map(aphids => of(Tally { leaves: 2, aphids, ladybugs: 0 }, threshold))
  expect levels == [:light, :light, :building, :building, :over, :over, :heavy]
}

// How the map marks a plant by its insects.
import extra/term_ui as ui
import extra/tui { Run, Style }
import ./palette
import ./tally { Tally }
import ./threshold { Threshold }

pub table Layer | title: Str {
  aphids        | "Aphids"
  ladybugs      | "Ladybugs"
}

// A level starts at this many halves of the threshold. For ladybugs, that's the number that could
// catch up with aphids at their threshold.
pub table Heat | halves: Int | mark: Str | aphid_shade: u8 | ladybug_shade: u8 {
  light        | 0           | "."       | 22              | 236
  building     | 1           | "o"       | 64              | 54
  over         | 2           | "O"       | 130             | 91
  heavy        | 4           | "#"       | 124             | 162
  swarming     | 8           | "%"       | 196             | 205
}

// Returns none if no leaf was counted.
pub fn of(counted: Tally, layer: Layer, threshold: Threshold) -> Heat? {
  if counted.leaves == 0 { return none }
  as_aphids = match layer {
    :aphids => counted.aphids
    :ladybugs => counted.ladybugs * threshold.aphids_per_ladybug
  }

  Heat.all.last_where(
    level => 2 * as_aphids >= level.halves * threshold.aphids_per_leaf * counted.leaves
  )
}

pub fn Heat.style(self, layer: Layer) -> Style {
  shade = match layer {
    :aphids => @aphid_shade
    :ladybugs => @ladybug_shade
  }

  Style { color: :numbered(231), background: :numbered(shade) }
}

pub fn show_legend(layer: Layer, threshold: Threshold) {
  aphids_each = match layer {
    :aphids => 1
    :ladybugs => threshold.aphids_per_ladybug
  }

  var runs: List<Run> = [Run { text: "{layer.title} a leaf: ", style: palette.faint }]
  for level in Heat.all {
    lowest = F64(level.halves * threshold.aphids_per_leaf) / F64(2 * aphids_each)
    runs.push(Run { text: level.mark, style: level.style(layer) })
    runs.push(Run { text: " {lowest}+  ", style: palette.faint })
  }

  ui.styled_text(runs)
}

test "a plant is marked as over once it reaches the threshold" {
  threshold = Threshold { aphids_per_leaf: 5, aphids_per_ladybug: 20 }
  levels = [0, 4, 5, 9, 10, 19, 20, 39, 40].map(
    aphids => of(Tally { leaves: 2, aphids, ladybugs: 0 }, :aphids, threshold)
  )
  expect levels == [:light, :light, :building, :building, :over, :over, :heavy, :heavy, :swarming]
}

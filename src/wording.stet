// Numbers and rules in words, for every screen that shows them.
import extra/term_ui as ui
import extra/tui { Run }
import ./palette
import ./threshold { Decision, Threshold }

pub fn clock(time: Duration) -> Text { "{time.seconds() / 60}:{(time.seconds() % 60).zero_pad(2)}" }

pub fn reason_for(decision: Decision, threshold: Threshold) -> Text {
  aphids = threshold.aphids_per_leaf
  ladybugs = "1 ladybug per {threshold.aphids_per_ladybug} aphids"
  match decision {
    :wait => "under {aphids} aphids a leaf"
    :treat => "{aphids} or more aphids a leaf, with less than {ladybugs}"
    :come_back => "{aphids} or more aphids a leaf, with at least {ladybugs}"
  }
}

// States the threshold, with a line for each decision.
pub fn show_threshold(threshold: Threshold) {
  for decision in Decision.all {
    ui.styled_text([
      Run { text: decision.title.pad_end(7), style: palette.strong },
      Run { text: "at {reason_for(decision, threshold)}" },
    ])
  }
}

expect clock(10m + 5s) == "10:05"

// Numbers and rules in words, for every screen that shows them.
import extra/term_ui as ui
import extra/tui { Run }
import ./margin { Margin }
import ./palette
import ./tally { Insects, Tally }
import ./threshold { Decision, Threshold }

pub const coverage_standard = """
  For good coverage, sample two plants or more per block. No block may give more than twice as many leaves as another. Take at most half from beside the fence.
  """

pub fn clock(time: Duration) -> Text { "{time.seconds() / 60}:{(time.seconds() % 60).zero_pad(2)}" }

pub fn insects(counted: Insects) -> Text {
  aphids = Int(counted.aphids).with_noun("aphid", "aphids")
  "{aphids}, {Int(counted.ladybugs).with_noun("ladybug", "ladybugs")}"
}

fn decimal(tenths: Int) -> Text { "{tenths / 10}.{tenths % 10}" }

pub fn average(counted: Tally) -> Text {
  tenths = counted.average_tenths() else return "-"
  decimal(tenths)
}

pub fn margin_line(measured: Margin?) -> Text {
  found = measured else return "No margin yet"
  "Margin {decimal(found.tenths)}, from {found.plants.with_noun("plant", "plants")}"
}

pub fn ladybug_ratio(counted: Tally) -> Text {
  if counted.leaves == 0 { return "- ladybugs" }
  ratio = counted.aphids_per_ladybug() else return "no ladybugs"
  if ratio == 0 { return "ladybugs, and no aphids" }
  "1 ladybug per {ratio.with_noun("aphid", "aphids")}"
}

pub fn summary(counted: Tally) -> Text {
  if counted.leaves == 0 { return "nothing, since no leaf was turned" }
  "{average(counted)} aphids a leaf, {ladybug_ratio(counted)}"
}

pub fn reason_for(decision: Decision, threshold: Threshold) -> Text {
  aphids = threshold.aphids_per_leaf
  ladybugs = "1 ladybug per {threshold.aphids_per_ladybug} aphids"
  match decision {
    :wait => "under {aphids} aphids a leaf"
    :treat => "{aphids} or more aphids a leaf, with less than {ladybugs}"
    :come_back => "{aphids} or more aphids a leaf, with at least {ladybugs}"
  }
}

pub fn show_counts(title: Str, counted: Tally) {
  ui.column(() => {
    ui.label("{title}: {counted.leaves.with_noun("leaf", "leaves")}", style: palette.strong)
    ui.label("{average(counted)} aphids a leaf")
    ui.label(ladybug_ratio(counted))
  })
}

// States the threshold, with a line for each decision.
pub fn show_threshold(threshold: Threshold) {
  ui.column(
    () => for decision in Decision.all {
      ui.styled_text([
        Run { text: decision.title.pad_end(7), style: palette.strong },
        Run { text: "at {reason_for(decision, threshold)}" },
      ])
    }
  )
}

expect clock(10m + 5s) == "10:05"
expect insects(Insects { aphids: 0, ladybugs: 1 }) == "0 aphids, 1 ladybug"
expect average(Tally { leaves: 3, aphids: 2, ladybugs: 0 }) == "0.6"
expect ladybug_ratio(Tally { leaves: 1, aphids: 41, ladybugs: 2 }) == "1 ladybug per 21 aphids"
expect ladybug_ratio(Tally { leaves: 1, aphids: 0, ladybugs: 2 }) == "ladybugs, and no aphids"

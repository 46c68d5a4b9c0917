// The screen that follows her recommendation.
import extra/term_ui as ui
import ./comparison_view
import ./coverage { Block, BlockCount, Coverage }
import ./heat
import ./lesson
import ./margin { Margin }
import ./palette
import ./review { Page, Review }
import ./standing { Standing }
import ./threshold { Threshold }
import ./timing { Timing }
import ./truth_view
import ./verdict { Verdict }
import ./wording { clock }

pub fn show(edit shown: Review) {
  // Looking through the review changes none of its findings.
  claim shown.has_findings_of(old shown)

  // Both pages state the threshold of her exercise, and the map is marked by it.
  spec hers = (old shown).exercise.threshold()
  claim before answer_finding(_, stated) { stated == hers }
  claim before heat.show_legend(_, stated) { stated == hers }
  claim before heat.of(_, _, used) { used == hers }

  // The lesson and the finding on timing are both given what was judged.
  spec judged = (old shown).verdict
  claim before lesson.of(taught) { taught == judged }
  claim before timing_finding(stopped, measured, reached) {
    stopped == judged.timing and measured == judged.margin and reached == judged.standing
  }

  ui.label("Review of {shown.exercise.title}, yard {shown.yard_number}", style: palette.heading)
  match shown.page {
    :findings => findings(shown)
    :map => truth_view.show(edit shown)
  }

  ui.spacer()
  ui.label("{page_keys(shown.page)}  n new yard  m menu  q quit", style: palette.faint)
  if ui.is_pressed(:tab) {
    shown.page = if shown.page == :map { :findings } else { :map }
  }
}

table page_keys(page: Page) -> Str {
  :findings => "Tab true map"
  :map      => "Tab findings  ↑↓ route  b aphids or ladybugs"
}

fn findings(shown: Review) {
  judged = shown.verdict
  ui.column(gap: 1, () => {
    answer_finding(judged, shown.exercise.threshold())

    // With all three faults in her coverage, there's no room for a gap between these.
    ui.column(() => {
      coverage_finding(judged.found.coverage)
      timing_finding(judged.timing, judged.margin, judged.standing)
    })

    ui.text(lesson.of(judged).message)
    comparison_view.show(shown)
  })
}

fn finding(topic: Str, outcome: Str, is_good: Bool, details: [Text]) {
  ui.row(() => {
    style = if is_good { palette.heading } else { palette.warning }
    ui.label("{topic}: {outcome}", style: style, width: :fixed(16))
    ui.column(width: :fill, () => for detail in details { ui.text(detail) })
  })
}

fn answer_finding(judged: Verdict, threshold: Threshold) {
  said = "You said {judged.decision.title}"
  needed = judged.needed.title
  outcome = if judged.is_right() { "right" } else { "wrong" }
  finding("Answer", outcome, judged.is_right(), [
    if judged.is_right() {
      "{said}, as the threshold does."
    } else {
      "{said}, but the threshold says {needed}."
    },
    "Threshold: {threshold.aphids_per_leaf} aphids a leaf, 1 ladybug per {threshold.aphids_per_ladybug} aphids",
    "The yard:  {wording.summary(judged.truth)}",
    "You found: {wording.summary(judged.found.estimate)}",
  ])
}

fn coverage_finding(measured: Coverage) {
  var details = List<Text>()
  if measured.is_good() { details.push("You sampled every block, and leaned on none.") }
  if not measured.thin_blocks.is_empty() {
    details.push("Fewer than two plants were sampled in {block_names(measured.thin_blocks)}.")
  }

  if measured.imbalance is some(named) {
    (most, fewest) = (block_count_text(named.most), block_count_text(named.fewest))
    details.push("Your leaves were uneven: {most}, and {fewest}.")
  }

  if measured.hugs_fence {
    details.push("Over half of your leaves came from beside the fence.")
  }

  finding("Coverage", if measured.is_good() { "good" } else { "poor" }, measured.is_good(), details)
}

fn timing_finding(stopped: Timing, measured: Margin?, reached: Standing) {
  (outcome, reason): (Str, Text) = match stopped {
    :late(leaf, overrun) =>
      ("late", "You had seen enough at leaf {leaf}, and went on for {clock(overrun)}.")
    :good(left) => ("good", "You had seen enough, and stopped with {clock(left)} left.")
    :early(left) => ("early", "You hadn't seen enough, and stopped with {clock(left)} left.")
    :ran_out => ("ran out", "You hadn't seen enough, but had little or no time left.")
  }

  finding("Timing", outcome, stopped is :good(_), [
    reason,
    "{wording.margin_line(measured)}. {reached.title}.",
  ])
}

fn block_count_text(counted: BlockCount) -> Text {
  "{counted.leaves} from block {counted.block.letter()}"
}

fn block_names(blocks: [Block]) -> Text {
  if blocks.size == Block.all.size { return "every block" }
  blocks.map(block => block.letter()).join(", ")
}

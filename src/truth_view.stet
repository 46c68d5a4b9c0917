// The review's map, which shows where the insects really were, under one route at a time.
import extra/term_ui as ui
import ./heat
import ./palette
import ./review { Review }
import ./wording
import ./yard_map

pub fn show(edit shown: Review) {
  threshold = shown.exercise.threshold()
  ui.row(height: :fixed(yard_map.height), gap: 1, () => {
    ui.canvas(width: :fixed(yard_map.width), (edit frame) => {
      yard_map.draw_truth(
        edit frame,
        shown.yard,
        shown.walks[shown.selected_walk].survey,
        shown.layer,
        threshold,
      )
    })

    ui.column(width: :fill, gap: 1, () => {
      shown.selected_walk = ui.list(
        "walks",
        shown.walks.size,
        shown.selected_walk,
        height: :fixed(shown.walks.size),
        index => {
          ui.label(
            "{if index == shown.selected_walk { ">" } else { " " }} {shown.walks[index].title}"
          )
        },
      )
      walk = shown.walks[shown.selected_walk]
      wording.show_counts(walk.title, walk.survey.estimate)
      wording.show_counts("The truth", shown.verdict.truth)
    })
  })

  heat.show_legend(shown.layer, threshold)
  ui.label("The highlighted plants are the ones that this route sampled.", style: palette.faint)

  if ui.is_pressed(:char('b')) {
    shown.layer = if shown.layer == :aphids { :ladybugs } else { :aphids }
  }
}

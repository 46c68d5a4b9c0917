// The screen on which she chooses an exercise and reads its terms.
import extra/term_ui as ui
import ./app { App }
import ./exercise { Exercise, story }
import ./palette
import ./visit { time_across_row, time_along_row, time_per_leaf }
import ./wording { clock, coverage_standard }

const introduction = """
  Aphids and ladybugs are hidden in patches around a yard of hops. Walk the rows and turn over leaves until you've seen enough, and then tell the grower to treat, to wait, or that you'll return to see if the ladybugs have caught up.
  """

pub fn show(edit state: App) {
  ui.label("Scouting the Hop Yard", style: palette.heading)
  ui.text(introduction)
  ui.column(gap: 1, () => {
    ui.panel("Exercises", height: :fixed(Exercise.all.size + 2), padding: (1, 0), () => {
      exercise_list(edit state)
      if ui.is_pressed(:enter) { state.start() }
    })

    briefing(state.exercise)
  })

  ui.spacer()
  ui.label("↑↓ choose  Enter start  ? help  q quit", style: palette.faint)
}

fn exercise_list(edit state: App) {
  selected = ui.list("exercises", Exercise.all.size, Int(state.exercise), index => {
    listed = Exercise.all[index]
    ui.label("{listed.title.pad_end(16)}{clock(listed.allowance)}")
  })

  state.exercise = Exercise.all[selected]
}

fn briefing(chosen: Exercise) {
  ui.column(() => {
    ui.text(story(chosen))
    ui.text(
      "A step takes {time_along_row} along a row or {time_across_row} across, and a leaf takes {time_per_leaf}."
    )
  })

  ui.column(() => {
    ui.label("The threshold, for the average of the whole yard:")
    wording.show_threshold(chosen.threshold())
  })

  ui.text(coverage_standard)
}

// The screen on which she walks the yard.
import extra/term_ui as ui
import extra/tui { Key }
import ./app { App, Notice }
import ./layout { Direction }
import ./palette
import ./visit { Visit }
import ./yard_map

table keys_for(direction: Direction) -> [Key; 2] {
  :north => [:up, :char('k')]
  :south => [:down, :char('j')]
  :west  => [:left, :char('h')]
  :east  => [:right, :char('l')]
}

pub fn show(edit state: App) {
  title_line(state.visit)
  ui.canvas(width: :fixed(yard_map.width), height: :fixed(yard_map.height), (edit frame) => {
    yard_map.draw_visit(edit frame, state.visit)
  })

  notice_line(state.notice)
  ui.spacer()
  ui.label("arrows walk  q quit", style: palette.faint)

  for direction in Direction.all {
    for key in keys_for(direction) {
      if ui.is_pressed(key) { state.walk(direction) }
    }
  }
}

fn title_line(visit: Visit) {
  ui.row(gap: 1, () => {
    ui.label("Scouting the Hop Yard", style: palette.heading, width: :fixed(yard_map.width))
    ui.label("{clock(visit.time_left)} left", style: palette.strong, width: :fixed(10))
    ui.progress_bar(visit.time_left.seconds(), visit.allowance.seconds())
  })
}

fn clock(time: Duration) -> Text { "{time.seconds() / 60}:{(time.seconds() % 60).zero_pad(2)}" }

fn notice_line(notice: Notice) {
  match notice {
    :arrived => ui.label("You're just inside the gate. The clock only runs when you act.")
    :walked => ui.label("")
    :refused(:fence) => ui.label("The fence is in the way.")
    :refused(:out_of_time) => ui.label("There's no time left for that.", style: palette.warning)
  }
}

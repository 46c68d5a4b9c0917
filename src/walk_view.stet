// The screen on which she walks the yard.
import extra/term_ui as ui
import extra/tui { Key }
import ./layout { Direction }
import ./outing { Notice, Outing }
import ./palette
import ./wording { clock }
import ./yard_map

table keys_for(direction: Direction) -> [Key; 2] {
  :north => [:up, :char('k')]
  :south => [:down, :char('j')]
  :west  => [:left, :char('h')]
  :east  => [:right, :char('l')]
}

pub fn show(edit current: Outing) {
  title_line(current)
  ui.canvas(width: :fixed(yard_map.width), height: :fixed(yard_map.height), (edit frame) => {
    yard_map.draw_visit(edit frame, current.visit)
  })

  notice_line(current.notice)
  ui.spacer()
  wording.show_threshold(current.exercise.threshold())
  ui.label("arrows walk  q quit", style: palette.faint)

  for direction in Direction.all {
    for key in keys_for(direction) {
      if ui.is_pressed(key) { current.walk(direction) }
    }
  }
}

fn title_line(current: Outing) {
  title = "{current.exercise.title}, yard {current.yard_number}"
  time_left = current.visit.time_left
  ui.row(gap: 1, () => {
    ui.label(title, style: palette.heading, width: :fixed(yard_map.width))
    ui.label("{clock(time_left)} left", style: palette.strong, width: :fixed(10))
    ui.progress_bar(time_left.seconds(), current.visit.allowance.seconds())
  })
}

fn notice_line(notice: Notice) {
  match notice {
    :arrived => ui.label("You're just inside the gate. The clock only runs when you act.")
    :walked => ui.label("")
    :refused(:fence) => ui.label("The fence is in the way.")
    :refused(:out_of_time) => ui.label("There's no time left for that.", style: palette.warning)
  }
}

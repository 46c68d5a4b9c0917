// The screen on which she walks the yard.
import extra/term_ui as ui
import extra/tui { Key }
import ./growth
import ./heat
import ./layout { Direction, leaves_per_plant }
import ./leaf_picture
import ./margin
import ./outing { Notice, Outing }
import ./palette
import ./standing { Standing }
import ./threshold { Decision }
import ./visit { Visit }
import ./wording { clock }
import ./yard { Yard }
import ./yard_map

table keys_for(direction: Direction) -> [Key; 2] {
  :north => [:up, :char('k')]
  :south => [:down, :char('j')]
  :west  => [:left, :char('h')]
  :east  => [:right, :char('l')]
}

table key_for(decision: Decision) -> Char {
  :treat     => 't'
  :wait      => 'w'
  :come_back => 'r'
}

// Returns her recommendation, once she makes it. The claims are here so that they cover the yard,
// its keys and both boxes.
pub fn show(edit current: Outing) -> Decision? {
  claim current.continues(old current)

  // From her q to her answer, no key changes her visit or recommends anything.
  claim if (old current).is_quitting or current.is_quitting {
    current.is_as_left(old current) and result is none
  }

  // Once she has spent any time, this screen only quits if it has asked her and she presses y.
  claim before ui.quit() {
    (old current).visit.time_left == (old current).exercise.allowance
      or ((old current).is_quitting and ui.is_pressed(key: :char('y')) returned true)
  }

  // The screen and its box state the threshold of her exercise, and the map is marked by it.
  spec hers = (old current).exercise.threshold()
  claim before wording.show_threshold(stated) { stated == hers }
  claim before heat.show_legend(_, stated) { stated == hers }
  claim before heat.of(_, _, used) { used == hers }

  // They give the margin and the standing of her own leaves, but the standing only on a first walk.
  spec samples = (old current).visit.samples
  claim before wording.margin_line(stated) { stated == margin.of(samples, hers) }
  claim before standing_line(stated) {
    stated == standing.of(samples, hers) and (old current).exercise == :first_walk
  }

  // It can't fetch the yard, total it or grow it again, and only its keys look at a leaf.
  claim never uses Visit.true_yard
  claim never uses Yard.truth
  claim never uses growth.grow
  claim never uses Yard.insects_on except [handle_keys]

  show_yard(current)
  route_keys(edit current)
}

// An open box is drawn over the yard, and takes the keys in its place.
fn route_keys(edit current: Outing) -> Decision? {
  if current.is_quitting {
    quit_dialog(edit current)
  } else if current.is_deciding {
    return decision_dialog(edit current)
  } else if ui.is_pressed(:char('q')) {
    quit_or_ask(edit current)
  } else {
    handle_keys(edit current)
  }

  none
}

fn handle_keys(edit current: Outing) {
  // This can turn a leaf in a copy of her visit, so it mustn't draw anything.
  claim never uses ui.View except [ui.is_pressed]

  for direction in Direction.all {
    for key in keys_for(direction) {
      if ui.is_pressed(key) { current.walk(direction) }
    }
  }

  if ui.is_pressed(:char('u')) { current.take_back_step() }
  if ui.is_pressed(:enter) { current.is_deciding = true }
  if ui.is_pressed(:char(' ')) { current.turn_next_leaf() }
  for number in 1..=leaves_per_plant {
    if ui.is_pressed(:char(Char(u8('0' + number)))) { current.turn_leaf(number) }
  }
}

fn decision_dialog(edit current: Outing) -> Decision? {
  var chosen: Decision? = none
  ui.dialog("decide", "What do you recommend?", width: :fixed(78), gap: 1, () => {
    ui.column(() => {
      ui.label("You found {wording.summary(current.visit.tally())}.")
      certainty(current)
    })

    wording.show_threshold(current.exercise.threshold())
    ui.label("t treat  w wait  r return  Esc keep scouting", style: palette.faint)
    if ui.is_pressed(:char('q')) {
      quit_or_ask(edit current)
    } else if ui.is_pressed(:escape) {
      current.is_deciding = false
    } else {
      for decision in Decision.all {
        if ui.is_pressed(:char(key_for(decision))) { chosen = decision }
      }
    }
  })

  chosen
}

fn quit_or_ask(edit current: Outing) {
  if current.visit.has_spent_time() { current.is_quitting = true } else { ui.quit() }
}

fn quit_dialog(edit current: Outing) {
  ui.dialog("quit", "Quit and lose this visit?", () => {
    ui.label("y quit  n keep scouting")
    if ui.is_pressed(:char('y')) { ui.quit() }
    if ui.is_pressed(:char('n')) or ui.is_pressed(:escape) { current.is_quitting = false }
  })
}

fn show_yard(current: Outing) {
  title_line(current)
  ui.row(height: :fixed(yard_map.height + 1), gap: 1, () => {
    map_column(current)
    notebook_column(current)
  })

  notice_line(current)
  wording.show_threshold(current.exercise.threshold())
  ui.label(
    "arrows walk  u undo  Space next leaf  1-4 leaf  Enter recommend  ? help  q quit",
    style: palette.faint,
  )
}

fn title_line(current: Outing) {
  title = "{current.exercise.title}, yard {current.yard_number}"
  time_left = current.visit.time_left
  ui.row(gap: 1, () => {
    ui.label(title, style: palette.heading, width: :fixed(yard_map.width))
    ui.label("{clock(time_left)} left", style: palette.strong, width: :fixed(10))
    ui.progress_bar(time_left.seconds(), current.visit.allowance.seconds())
  })
}

fn map_column(current: Outing) {
  threshold = current.exercise.threshold()
  ui.column(width: :fixed(yard_map.width), () => {
    ui.canvas(height: :fixed(yard_map.height), (edit frame) => {
      yard_map.draw_visit(edit frame, current.visit, threshold)
    })

    heat.show_legend(:aphids, threshold)
  })
}

fn notebook_column(current: Outing) {
  ui.column(width: :fill, () => {
    plant_at_hand(current)
    ui.canvas(height: :fixed(leaf_picture.height), (edit frame) => {
      leaf_picture.draw(edit frame, current.leaf_in_hand())
    })

    wording.show_counts("Notebook", current.visit.tally())
    certainty(current)
  })
}

fn plant_at_hand(current: Outing) {
  plant = current.visit.position
  ui.label("Row {plant.row + 1}, plant {plant.place + 1}", style: palette.strong)
  for leaf in plant.leaves() {
    if current.visit.seen_on(leaf) is some(counted) {
      ui.label("[{leaf.number}] {wording.insects(counted)}")
    } else {
      ui.label("[{leaf.number}] not turned", style: palette.faint)
    }
  }
}

// How sure she can be, for both the notebook and the box.
fn certainty(current: Outing) {
  samples = current.visit.samples
  threshold = current.exercise.threshold()
  ui.label(wording.margin_line(margin.of(samples, threshold)))
  if current.exercise.shows_standing { standing_line(standing.of(samples, threshold)) }
}

fn standing_line(hers: Standing) {
  ui.label(hers.title, style: if hers == :enough { palette.good } else { palette.plain })
}

const time_warning = "Time's up. Press Enter to recommend."

fn notice_line(current: Outing) {
  if current.visit.has_time_for_leaf() {
    ui.label(notice_text(current.notice))
  } else {
    ui.label(time_warning, style: palette.warning)
  }
}

fn notice_text(notice: Notice) -> Text {
  match notice {
    :arrived => "You're just inside the gate. The clock only runs when you act."
    :walked => ""
    :took_back_step => "You took back a step."
    :no_step_left => "There's no step to take back."
    :step_kept => "You can't take back a step that led to a sample."
    :turned(sample) => "Leaf {sample.leaf.number} has {wording.insects(sample.insects)}."
    :turned_again(_) => "You've checked this leaf before. It still counts as one sample."
    :no_leaf_left => "You've turned every leaf that you can reach on this plant."
    :refused(:fence) => "The fence is in the way."
    :refused(:out_of_time) => time_warning
  }
}

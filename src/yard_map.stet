// Draws the yard from above. Plants are two cells apart, which leaves room for a route between
// them.
import extra/tui { Frame, Style }
import ./layout { Plant, all_plants, gate, plants_per_row, row_count }
import ./coverage { block_of, places_per_block, rows_per_block }
import ./heat { Heat, Layer }
import ./palette
import ./survey { Survey }
import ./tally { Tally }
import ./threshold { Threshold }
import ./visit { Visit }
import ./yard { Yard }

pub const width = 2 * plants_per_row + 3
pub const height = 2 * row_count + 1

const fence_style = Style { color: :numbered(137) }
const block_style = Style { color: :numbered(242) }
const plant_style = Style { color: :numbered(28) }
const route_style = Style { color: :cyan }
const scout_style = Style { bold: true, reverse: true }

data BorderMarks { between_rows: Char, between_places: Char, crossing: Char }

const dotted_borders = BorderMarks { between_rows: '·', between_places: '·', crossing: '·' }

// On the true map, dots would look like the mark for few insects, and single lines like a route.
const ruled_borders = BorderMarks { between_rows: '═', between_places: '║', crossing: '╬' }

// Shows what the scout knows while she walks.
pub fn draw_visit(edit frame: Frame, visit: Visit, threshold: Threshold) {
  draw_fence(edit frame)
  letter_blocks(edit frame)
  draw_borders(edit frame, dotted_borders, _ => block_style)
  for plant in all_plants() { put_at(edit frame, plant, "♣", plant_style) }
  draw_route(edit frame, visit.route, _ => route_style)
  for plant in all_plants() {
    seen = Tally.from_counts(plant.leaves().filter_map(leaf => visit.seen_on(leaf)))
    if heat.of(seen, :aphids, threshold) is some(level) {
      put_at(edit frame, plant, level.mark, level.style(:aphids))
    }
  }

  put_at(edit frame, visit.position, "@", scout_style)
}

// Shows every plant's true count, with the blocks' borders and a walk's route and samples on top.
pub fn draw_truth(
  edit frame: Frame,
  truth: Yard,
  found: Survey,
  layer: Layer,
  threshold: Threshold,
) {
  draw_fence(edit frame)
  letter_blocks(edit frame)
  for plant in all_plants() {
    level = true_heat(truth, plant, layer, threshold)
    style = level.style(layer)
    shade_around(edit frame, plant, style)
    is_sampled = found.leaves.any(leaf => leaf.plant == plant)
    put_at(edit frame, plant, level.mark, Style { ..style, bold: is_sampled, reverse: is_sampled })
  }

  draw_borders(edit frame, ruled_borders, plant => Style {
    ..true_heat(truth, plant, layer, threshold).style(layer),
    dim: true,
  })

  draw_route(
    edit frame,
    found.route,
    plant => true_heat(truth, plant, layer, threshold).style(layer),
  )
}

fn true_heat(truth: Yard, plant: Plant, layer: Layer, threshold: Threshold) -> Heat {
  heat.of(truth.tally_on(plant), layer, threshold) else panic("a plant has leaves")
}

// A plant's color also fills the gaps to its east and south, so that patches look solid.
fn shade_around(edit frame: Frame, plant: Plant, style: Style) {
  (column, line) = cell_of(plant)
  first_column = if plant.place == 0 { column - 1 } else { column }
  last_line = if plant.row == row_count - 1 { line } else { line + 1 }
  for shaded in line..=last_line {
    frame.put(first_column, shaded, " ".repeat(column + 2 - first_column), style)
  }
}

// The plant whose color fills this cell, which is inside the fence.
fn plant_shading(column: Int, line: Int) -> Plant {
  Plant { row: (line - 1) / 2, place: if column == 1 { 0 } else { column / 2 - 1 } }
}

fn cell_of(plant: Plant) -> (Int, Int) { (2 * plant.place + 2, 2 * plant.row + 1) }

fn put_at(edit frame: Frame, plant: Plant, mark: Str, style: Style) {
  (column, line) = cell_of(plant)
  frame.put(column, line, mark, style)
}

fn draw_fence(edit frame: Frame) {
  rail = "─".repeat(width - 2)
  frame.put(0, 0, "┌{rail}┐", fence_style)
  frame.put(0, height - 1, "└{rail}┘", fence_style)
  for line in 1..height - 1 {
    frame.put(0, line, "│", fence_style)
    frame.put(width - 1, line, "│", fence_style)
  }

  frame.put(cell_of(gate).0 - 1, height - 1, " gate ", palette.strong)
}

// Letters each block on the fence.
fn letter_blocks(edit frame: Frame) {
  for place in 0..plants_per_row by places_per_block {
    north = Plant { row: 0, place }
    south = Plant { row: row_count - 1, place }
    west_side = cell_of(north).0 - 1
    frame.put(west_side + places_per_block + 1, 0, block_of(north).letter(), palette.plain)
    frame.put(west_side + places_per_block + 1, height - 1, block_of(south).letter(), palette.plain)
  }
}

// Marks the lines between the blocks. Each cell has the style of the plant that would shade it.
fn draw_borders(edit frame: Frame, marks: BorderMarks, style_at: fn(Plant) -> Style) {
  middle = 2 * rows_per_block
  for column in 1..width - 1 {
    frame.put(column, middle, "{marks.between_rows}", style_at(plant_shading(column, middle)))
  }

  for place in places_per_block..plants_per_row by places_per_block {
    column = cell_of(Plant { row: 0, place }).0 - 1
    for line in 1..height - 1 {
      mark = if line == middle { marks.crossing } else { marks.between_places }
      frame.put(column, line, "{mark}", style_at(plant_shading(column, line)))
    }
  }
}

fn draw_route(edit frame: Frame, route: [Plant], style_at: fn(Plant) -> Style) {
  for step in 1..route.size {
    from = cell_of(route[step - 1])
    to = cell_of(route[step])
    northwest = if from < to { route[step - 1] } else { route[step] }
    mark = if from.1 == to.1 { "─" } else { "│" }
    frame.put((from.0 + to.0) / 2, (from.1 + to.1) / 2, mark, style_at(northwest))
  }
}

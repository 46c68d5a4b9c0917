// Draws the underside of a hop leaf, with a dot for each aphid and a spot for each ladybug.
import random
import extra/tui { Frame, Style }
import ./palette
import ./visit { Sample }

// An insect can sit wherever there's a #. The letters stand for the veins.
const outline: List<Text> = [
  `           _^_`,
  `         _/#V#\_`,
  `  _/\_  /###V###\  _/\_`,
  ` /####\/####V####\/####\`,
  ` \#####L####V####R#####/`,
  `  \######L##V##R######/`,
  `   \_######LVR######_/`,
  `     \_____/|\_____/`,
]

const veins: List<(Char, Text)> = [('L', "\\"), ('V', "│"), ('R', "/")]

pub const height = outline.size

// One cell shows up to eight aphids.
const aphid_dots = [" ", "·", ":", "∴", "∷", "⠾", "⠿", "⡿", "⣿"]

const edge_style = Style { color: :numbered(70) }
const vein_style = Style { ..edge_style, background: :numbered(22) }
const aphid_style = Style { color: :numbered(191), background: :numbered(22), bold: true }
const ladybug_style = Style { color: :numbered(196), background: :numbered(22) }

// Draws just a faint outline if she isn't looking at a leaf.
pub fn draw(edit frame: Frame, in_hand: Sample?) {
  style = if in_hand is none { palette.faint } else { edge_style }
  for line, text in outline {
    for column, char in text.char_list() {
      if char is '/' | '\\' | '_' | '^' | '|' { frame.put(column, line, "{char}", style) }
    }
  }

  sample = in_hand else return
  for (mark, vein) in veins {
    for (column, line) in cells_with(mark) { frame.put(column, line, vein, vein_style) }
  }

  draw_insects(edit frame, sample)
}

fn draw_insects(edit frame: Frame, sample: Sample) {
  // The leaf seeds the order, so its insects are where she left them if she looks again.
  var rng = random.new(sample.leaf.index()), cells = cells_with('#')
  rng.shuffle(edit cells)

  ladybug_cells = cells.first_items(sample.insects.ladybugs)
  for (column, line) in ladybug_cells { frame.put(column, line, "●", ladybug_style) }

  aphid_cells = cells[ladybug_cells.size..]
  for rank, (column, line) in aphid_cells {
    dots = (Int(sample.insects.aphids) - rank).ceil_div(aphid_cells.size)

    // A leaf with more aphids than fit is drawn full. The count beside it is always exact.
    frame.put(column, line, aphid_dots[min(dots, aphid_dots.size - 1)], aphid_style)
  }
}

fn cells_with(mark: Char) -> List<(Int, Int)> {
  var cells = List<(Int, Int)>()
  for line, text in outline {
    for column, char in text.char_list() {
      if char == mark { cells.push((column, line)) }
    }
  }

  cells
}

import ./app { App }
import ./exercise { Exercise }
import ./layout { Plant, all_plants }
import ./plain
import ./screens { app_in, down, draw, enter, lap, lopsided_walk, plain_lines, press, started }
import ./tally { Insects }
import ./terms { terms_of }
import ./yard { Yard }

// The aphids are in the east, and the ladybugs in the west.
fn divided_yard() -> Yard {
  Yard.filled_by(leaf => if leaf.plant.place < 12 {
    Insects { aphids: 0, ladybugs: 1 }
  } else {
    Insects { aphids: 16, ladybugs: 0 }
  })
}

test "the map shows the whole yard's aphids, and b its ladybugs" {
  var state = app_in(divided_yard())
  expect press(edit state, "{enter}w\t")
    .contains("│ . . . . . .║. . . . . .║# # # # # #║# # # # # # │")
  screen = press(edit state, "b")
  expect screen.contains("│ # # # # # #║# # # # # #║. . . . . .║. . . . . . │")
  expect screen.contains("Ladybugs a leaf: . 0+  o 0.2+  O 0.4+  # 0.8+")
}

test "her route is drawn first, and the arrows choose a pattern's" {
  var state = app_in(divided_yard())
  screen = press(edit state, "ll1{enter}w\t")
  expect screen.contains("│ .─.─. . ") and screen.contains("Your walk: 1 leaf")
  expect press(edit state, down.repeat(2)).contains("─.─#─#─#─#─#─#─#─#─#─#─#─# │")
  expect press(edit state, down.repeat(9)).contains("Zigzag (W): 49 leaves")
}

test "Tab goes back to the findings" {
  var state = app_in(divided_yard())
  expect not press(edit state, "{enter}w\t").contains("Answer:")
  expect press(edit state, "\t").contains("Answer:")
}

fn expect_showing(screen: Str, insects: Str, route: Str) {
  expect screen.lines()[18].starts_with("{insects} a leaf:") and screen.contains("> {route}")
}

test "she chooses the route and the insects only on the map, and they last until the next yard" {
  var state = started(5)
  findings = press(edit state, "{lap}{enter}t")
  expect press(edit state, "b{down}") == findings
  expect_showing(press(edit state, "\t"), "Aphids", "Your walk")

  chosen = press(edit state, "{down.repeat(4)}b")
  expect_showing(chosen, "Ladybugs", "Two rows")
  expect chosen.contains("Two rows: 55 leaves") and chosen.contains("15.3 aphids a leaf")
  expect chosen.contains("1 ladybug per 33 aphids")
  expect press(edit state, "\t\t") == chosen

  next = press(edit state, "n{enter}w\t")
  expect next.starts_with("Review of First walk, yard 6")
  expect_showing(next, "Aphids", "Your walk")
}

fn mark_at(screen: Str, plant: Plant) -> Text {
  "{screen.lines()[2 * plant.row + 2].char_list()[2 * plant.place + 2]}"
}

test "every plant is marked by all four of its leaves, and b goes back to the aphids" {
  chosen = each(Exercise.all)
  limit = terms_of(chosen).aphids
  var state = started(5, chosen)
  aphids = press(edit state, "{enter}w\t")
  ladybugs = press(edit state, "b")
  expect press(edit state, "b") == aphids

  yard = chosen.grow(5)
  for plant in all_plants() {
    found = plain.count(yard, plant.leaves())
    expect mark_at(aphids, plant) == plain.mark(found.aphids, 4, limit)
    expect mark_at(ladybugs, plant) == plain.mark(20 * found.ladybugs, 4, limit)
  }
}

// The plants that are drawn in reverse video, in the order of `all_plants`.
fn highlighted_plants(edit state: App) -> List<Plant> {
  cells = draw(edit state, "")
    .runs()
    .map(line => line.flat_map(run => List.filled(run.text.char_count(), run.style.reverse)))
  all_plants().filter(plant => cells[2 * plant.row + 2][2 * plant.place + 2])
}

test "each route highlights just the plants that it sampled, and has its own counts" {
  var state = started(5)
  _ = press(edit state, "l1llkk23{enter}w\t")
  :reviewing(shown) = copy state.screen else panic("she has recommended")
  yard = Exercise.first_walk.grow(5)
  truth = plain.count_all(yard)

  for walk in shown.walks {
    leaves = walk.survey.leaves
    expect highlighted_plants(edit state)
      == all_plants().filter(plant => leaves.any(leaf => leaf.plant == plant))

    lines = plain_lines(press(edit state, ""))
    for (top, title, counted) in [
      (8, walk.title[..], plain.count(yard, leaves)),
      (12, "The truth", truth),
    ] {
      expect lines[top].ends_with("{title}: {counted.leaves} leaves")
      expect lines[top + 1].ends_with(" {counted.average()} aphids a leaf")
      expect lines[top + 2].ends_with(" {counted.ladybug_ratio()}")
    }

    _ = press(edit state, down)
  }
}

test "her route is unbroken where it crosses the border between rows 4 and 5" {
  var state = started(5)
  expect press(edit state, "{lopsided_walk}{enter}t\t")
    .lines()[9]
    .starts_with("│════════════╬═══════════╬═══════════╬══│═════════│")
}

// What belongs in a cell between plants. Plants are at even columns and lines of the screen.
fn gap_mark(route: [Plant], column: Int, line: Int) -> Char {
  for step in 1..route.size {
    (from, to) = (route[step - 1], route[step])
    if column == from.place + to.place + 2 and line == from.row + to.row + 2 {
      return if from.row == to.row { '─' } else { '│' }
    }
  }

  match (column is 13 | 25 | 37, line == 9) {
    (true, true) => '╬'
    (true, false) => '║'
    (false, true) => '═'
    (false, false) => ' '
  }
}

test "the borders show for both insects, under every route, and hide no plant" {
  var state = started(5)
  shows_ladybugs = each(false, true)
  _ = press(edit state, "{lopsided_walk}{enter}t\t{if shows_ladybugs { "b" } else { "" }}")
  :reviewing(shown) = copy state.screen else panic("she has recommended")
  yard = Exercise.first_walk.grow(5)

  for walk in shown.walks {
    screen = press(edit state, "")
    for plant in all_plants() {
      found = plain.count(yard, plant.leaves())
      count = if shows_ladybugs { 20 * found.ladybugs } else { found.aphids }
      expect mark_at(screen, plant) == plain.mark(count, 4, 8)
    }

    for line in 2..=16 {
      cells = screen.lines()[line].char_list()
      for column in 1..=49 {
        if line % 2 == 1 or column % 2 == 1 {
          expect cells[column] == gap_mark(walk.survey.route, column, line)
        }
      }
    }

    _ = press(edit state, down)
  }
}

test "a patch's color runs on behind the borders" {
  var state = app_in(divided_yard())
  for line in draw(edit state, "{enter}w\t").runs()[2..17] {
    shades = line.flat_map(run => List.filled(run.text.char_count(), run.style.background))
    expect shades[1..26].all(shade => shade == :numbered(22))
    expect shades[26..50].all(shade => shade == :numbered(124))
  }
}

import ./app { App }
import ./exercise { Exercise }
import ./layout { Leaf }
import ./screens {
  app_in, app_with, down, draw, enter, escape, lap, left, press, quits, right, started, up,
}
import ./tally { Insects }
import ./yard { Yard }

fn screen_after(keys: Str) -> Text {
  var state = started(1)
  press(edit state, keys)
}

test "the map shows her route, and the clock what it cost" {
  screen = screen_after("{right}{right}{up}")
  expect screen.contains("│ ♣ ♣ @ ♣") and screen.contains("│ ♣─♣─♣ ♣")
  expect screen.contains("17:42 left")
}

test "h, j, k and l work like the arrows" {
  expect screen_after("llkkhj") == screen_after("{right}{right}{up}{up}{left}{down}")
}

test "she's told why she can't move" {
  expect screen_after(left).contains("The fence is in the way.")
  expect screen_after("lh".repeat(108) + "l").contains("Time's up")
}

fn by_leaf_number(leaf: Leaf) -> Insects { Insects { aphids: u16(10 * leaf.number), ladybugs: 1 } }

test "the notebook averages the leaves, and a second look doesn't change it" {
  var state = app_in(Yard.filled_by(by_leaf_number))
  expect press(edit state, "4").contains("[4] 40 aphids, 1 ladybug")
  screen = press(edit state, " 44")
  expect screen.contains("It still counts as one sample.") and screen.contains("17:00 left")
  expect screen.contains("Notebook: 2 leaves") and screen.contains("25.0 aphids a leaf")
  expect screen.contains("1 ladybug per 25 aphids")
  expect press(edit state, right).contains("│ #─@ ♣")
}

test "the notebook counts neither insect until her first leaf" {
  (keys, notebook) = each(
    ("", ["Notebook: 0 leaves", "- aphids a leaf", "- ladybugs"]),
    ("1", ["Notebook: 1 leaf", "4.0 aphids a leaf", "no ladybugs"]),
  )
  var state = started(7)
  screen = press(edit state, keys)
  for at, entry in notebook { expect screen.lines()[14 + at].ends_with(" {entry}") }
}

test "Space turns each leaf once, and then spends no more time" {
  var state = app_in(Yard.filled_by(by_leaf_number))
  screen = press(edit state, "      ")
  expect screen.contains("You've turned every leaf") and screen.contains("17:00 left")
  expect screen.contains("Notebook: 4 leaves")
}

test "Space turns the leaves in order, and skips one that she has turned" {
  var state = started(5), screen = press(edit state, "2")
  for number in [1, 3, 4] {
    screen = press(edit state, " ")
    expect screen.lines()[19].starts_with("Leaf {number} has ")
  }

  expect screen.contains("Notebook: 4 leaves") and screen.contains(" 2.7 aphids a leaf")
  expect screen.contains("1 ladybug per 11 aphids") and screen.contains("17:00 left")
}

// The picture of the leaf, without the map beside it.
fn picture_in(screen: Str) -> Text {
  screen.lines()[6..14].flat_map(line => line.char_list()[52..].map(cell => "{cell}")).join("")
}

test "a leaf looks the same when she comes back to it, and is put down when she walks on" {
  var state = app_in(Yard.filled_by(by_leaf_number))
  first_look = press(edit state, "2").lines()[6..14].join("\n")
  expect first_look.contains("●") and not press(edit state, "1l").contains("●")
  expect press(edit state, "h2").lines()[6..14].join("\n") == first_look
}

test "the notice and the picture show the leaf that she has just turned" {
  var state = app_in(Yard.filled_by(leaf => Insects { aphids: 7, ladybugs: u16(leaf.number) }))
  screen = press(edit state, "13")
  expect screen.contains("Leaf 3 has 7 aphids, 3 ladybugs.") and screen.count("●") == 3
}

test "with 15 seconds left she can turn a leaf" {
  var state = app_in(Yard.filled_by(by_leaf_number))
  screen = press(edit state, "1".repeat(71))
  expect screen.contains("0:15 left") and not screen.contains("Time's up")
  expect press(edit state, "2").contains("[2] 20 aphids")
}

test "with 14 seconds left she can only walk" {
  var state = app_in(Yard.filled_by(by_leaf_number))
  screen = press(edit state, "1".repeat(70) + "kj" + each("2", " "))
  expect screen.contains("0:14 left") and screen.contains("Time's up")
  expect screen.contains("[2] not turned") and not screen.contains("●")
  expect press(edit state, "l").contains("0:09 left")
}

test "the yard lists all of its keys" {
  expect screen_after("").lines()[23]
    == "arrows walk  u undo  Space next leaf  1-4 leaf  Enter recommend  ? help  q quit"
}

test "nothing is recommended or spent by a stray key, and Esc goes back to the yard" {
  var state = app_with(9, 0)
  expect press(edit state, "twr{enter}l 1").contains("What do you recommend?")
  screen = press(edit state, escape)
  expect screen.contains("18:00 left") and not screen.contains("What do you recommend?")
}

const alt_right = "\x1b[1;3C"

test "capitals, other digits and Alt with an arrow do nothing, in the yard or in the box" {
  (opening, strays): (Str, List<Str>) =
    each(("", ["L", "K", "U", "Q", "0", "5", alt_right]), (enter, ["T", "W", "R", alt_right]))
  var state = started(5)
  before = draw(edit state, opening)
  for key in strays {
    expect not quits(edit state, key) and draw(edit state, "").runs() == before.runs()
  }
}

const took_back = "You took back a step."
const no_step = "There's no step to take back."
const step_kept = "You can't take back a step that led to a sample."
const times_up = "Time's up. Press Enter to recommend."

fn expect_at(screen: Str, plant: Str, time_left: Str, notice: Str) {
  lines = screen.lines()
  expect lines[0].contains(" {time_left} left")
  expect lines[1].ends_with(plant)
  expect lines[19] == notice
}

test "u takes back one step after another, as far as the gate" {
  var state = started(5)
  arrival = press(edit state, "")
  expect_at(press(edit state, "llk"), "Row 7, plant 3", "17:42", "")
  expect_at(press(edit state, "u"), "Row 8, plant 3", "17:50", took_back)
  screen = press(edit state, "uu")
  expect_at(screen, "Row 8, plant 1", "18:00", took_back)
  expect screen.lines()[..19] == arrival.lines()[..19]
  expect_at(press(edit state, "u"), "Row 8, plant 1", "18:00", no_step)
}

test "u puts down the leaf in her hand, even with no step to take back, and she keeps its count" {
  var state = started(5)
  outline = picture_in(press(edit state, ""))
  in_hand = picture_in(press(edit state, "1"))
  expect in_hand.count("·") == 2 and in_hand.count("●") == 1
  screen = press(edit state, "u")
  expect picture_in(screen) == outline and screen.contains("[1] 2 aphids, 1 ladybug")
  expect_at(screen, "Row 8, plant 1", "17:45", no_step)
}

test "a move that was refused isn't a step" {
  var state = started(5)
  expect_at(press(edit state, "kh"), "Row 7, plant 1", "17:52", "The fence is in the way.")
  expect_at(press(edit state, "u"), "Row 8, plant 1", "18:00", took_back)
}

test "a stretch that she walked twice stays on the map until both steps are taken back" {
  var state = started(5)
  once = press(edit state, "llhu")
  expect_at(once, "Row 8, plant 3", "17:50", took_back)
  expect once.contains("│ ♣─♣─@ ♣")
  twice = press(edit state, "u")
  expect_at(twice, "Row 8, plant 2", "17:55", took_back)
  expect twice.contains("│ ♣─@ ♣ ♣")
}

test "u works after her time is up, which she's told until she has time for a leaf" {
  var state = started(5, :rain_coming)
  expect_at(press(edit state, "lh".repeat(60) + each("", "l", "1")), "plant 1", "0:00", times_up)
  expect_at(press(edit state, "uu"), "Row 8, plant 1", "0:10", times_up)
  expect_at(press(edit state, "u"), "Row 8, plant 2", "0:15", took_back)
  screen = press(edit state, "1")
  expect_at(screen, "Row 8, plant 2", "0:00", times_up)
  expect screen.contains("Notebook: 1 leaf")
  expect_at(press(edit state, "u"), "Row 8, plant 2", "0:00", times_up)
}

test "u stops at her latest sample, even on a plant that she had passed before" {
  var state = started(5)
  (walk, time_left) = each(("l1", "17:40"), ("lhl ", "17:30"), ("l1lh2", "17:15"))
  sampled = press(edit state, walk)
  screen = press(edit state, each("u", "kuu"))
  expect_at(screen, "Row 8, plant 2", time_left, step_kept)
  expect screen.lines()[14..19] == sampled.lines()[14..19]
}

test "u says that her steps led to a sample, unless she has none or her time is up" {
  (chosen, walk, plant, time_left, notice): (Exercise, Text, Str, Str, Str) = each(
    (:first_walk, "1lll1", "Row 8, plant 4", "17:15", step_kept),
    (:first_walk, "lh1", "Row 8, plant 1", "17:35", step_kept),
    (:first_walk, "1", "Row 8, plant 1", "17:45", no_step),
    (:rain_coming, "l" + "1".repeat(39), "Row 8, plant 2", "0:10", times_up),
  )
  var state = started(5, chosen)
  expect_at(press(edit state, walk + "u"), plant, time_left, notice)
}

test "she can take back a step after a second look, whose time stays spent" {
  var state = started(5)
  expect_at(press(edit state, "1lh1u"), "Row 8, plant 2", "17:25", took_back)
}

test "she can take back a step after finding no leaf left to turn" {
  var state = started(5)
  expect_at(press(edit state, "1234lh u"), "Row 8, plant 2", "16:55", took_back)
}

test "u does nothing in a box, only closes the card, and works after them" {
  var state = started(5)
  yard = press(edit state, "l")
  for (opening, closing) in [(enter, escape), ("q", "n")] {
    box = press(edit state, opening)
    expect press(edit state, "u") == box
    expect press(edit state, closing) == yard
  }

  expect_at(press(edit state, "?u"), "Row 8, plant 2", "17:55", "")
  expect_at(press(edit state, "u"), "Row 8, plant 1", "18:00", took_back)
}

test "u does nothing on the menu or in the review, and a new yard has no step to take back" {
  var state = App.new(5)
  for keys in ["", "\rl\rw", "\t"] {
    before = draw(edit state, keys)
    expect draw(edit state, "u").runs() == before.runs()
  }

  expect_at(press(edit state, "nu"), "Row 8, plant 1", "18:00", no_step)
}

test "steps that she took back leave no trace in the findings or on the true map" {
  var state = started(0), direct = started(0)
  expect_at(press(edit state, "{lap}hkk"), "Row 1, plant 1", "9:24", "")
  findings = draw(edit state, "uuu{enter}w")
  expect findings.text().contains("You had seen enough, and stopped with 9:45 left.")
  expect findings.runs() == draw(edit direct, "{lap}{enter}w").runs()
  expect draw(edit state, "\t").runs() == draw(edit direct, "\t").runs()
}

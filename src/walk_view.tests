import ./app { App }
import ./layout { Leaf }
import ./screens { app_in, down, draw, enter, left, press, right, up }
import ./tally { Insects }
import ./yard { Yard }

fn screen_after(keys: Str) -> Text {
  var state = App.new(1)
  press(edit state, enter + keys)
}

test "the map shows her route, and the clock what it cost" {
  screen = screen_after("{right}{right}{up}")
  expect screen.contains("│ ♣ ♣ @ ♣") and screen.contains("│ ♣─♣─♣ ♣")
  expect screen.contains("17:42 left")
}

test "h, j, k and l work like the arrows" {
  expect screen_after("llkkhj") == screen_after("{right}{right}{up}{up}{left}{down}")
}

test "she's told why she can't move" {
  expect screen_after(left).contains("The fence is in the way.")
  expect screen_after("lh".repeat(108) + "l").contains("Time's up")
}

fn by_leaf_number(leaf: Leaf) -> Insects { Insects { aphids: u16(10 * leaf.number), ladybugs: 1 } }

test "the notebook averages the leaves, and a second look doesn't change it" {
  var state = app_in(Yard.filled_by(by_leaf_number))
  expect press(edit state, "4").contains("[4] 40 aphids, 1 ladybug")
  screen = press(edit state, " 44")
  expect screen.contains("It still counts as one sample.") and screen.contains("17:00 left")
  expect screen.contains("Notebook: 2 leaves") and screen.contains("25.0 aphids a leaf")
  expect screen.contains("1 ladybug per 25 aphids")
  expect press(edit state, right).contains("│ #─@ ♣")
}

test "Space turns each leaf once, and then spends no more time" {
  var state = app_in(Yard.filled_by(by_leaf_number))
  screen = press(edit state, "      ")
  expect screen.contains("You've turned every leaf") and screen.contains("17:00 left")
  expect screen.contains("Notebook: 4 leaves")
}

test "the screen gives away nothing about a leaf that she hasn't turned" (choices: List<u8>) {
  keys =
    choices.first_items(80).map(choice => ["h", "j", "k", "l", " ", "1", "3"][choice % 7]).join("")
  var state = app_in(Yard.filled_by(by_leaf_number))
  screen = draw(edit state, keys)
  :walking(walked) = state.screen else panic("she's still walking")

  swarming = Insects { aphids: 900, ladybugs: 90 }
  var other = app_in(Yard.filled_by(leaf => walked.visit.seen_on(leaf) else swarming))
  expect draw(edit other, keys).runs() == screen.runs()
}

test "a leaf looks the same when she comes back to it, and is put down when she walks on" {
  var state = app_in(Yard.filled_by(by_leaf_number))
  first_look = press(edit state, "2").lines()[6..14].join("\n")
  expect first_look.contains("●") and not press(edit state, "1l").contains("●")
  expect press(edit state, "h2").lines()[6..14].join("\n") == first_look
}

test "the notice and the picture show the leaf that she has just turned" {
  var state = app_in(Yard.filled_by(leaf => Insects { aphids: 7, ladybugs: u16(leaf.number) }))
  screen = press(edit state, "13")
  expect screen.contains("Leaf 3 has 7 aphids, 3 ladybugs.") and screen.count("●") == 3
}

test "with 15 seconds left she can turn a leaf" {
  var state = app_in(Yard.filled_by(by_leaf_number))
  screen = press(edit state, "1".repeat(71))
  expect screen.contains("0:15 left") and not screen.contains("Time's up")
  expect press(edit state, "2").contains("[2] 20 aphids")
}

test "with 14 seconds left she can only walk" {
  var state = app_in(Yard.filled_by(by_leaf_number))
  screen = press(edit state, "1".repeat(70) + "kj" + each("2", " "))
  expect screen.contains("0:14 left") and screen.contains("Time's up")
  expect screen.contains("[2] not turned") and not screen.contains("●")
  expect press(edit state, "l").contains("0:09 left")
}

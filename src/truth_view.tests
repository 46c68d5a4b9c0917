import ./screens { app_in, down, enter, press }
import ./tally { Insects }
import ./yard { Yard }

// The aphids are in the east, and the ladybugs in the west.
fn divided_yard() -> Yard {
  Yard.filled_by(leaf => if leaf.plant.place < 12 {
    Insects { aphids: 0, ladybugs: 1 }
  } else {
    Insects { aphids: 16, ladybugs: 0 }
  })
}

test "the map shows the whole yard's aphids, and b its ladybugs" {
  var state = app_in(divided_yard())
  expect press(edit state, "{enter}w\t")
    .contains("│ . . . . . . . . . . . . # # # # # # # # # # # # │")
  screen = press(edit state, "b")
  expect screen.contains("│ # # # # # # # # # # # # . . . . . . . . . . . . │")
  expect screen.contains("Ladybugs a leaf: . 0+  o 0.2+  O 0.4+  # 0.8+")
}

test "her route is drawn first, and the arrows choose a pattern's" {
  var state = app_in(divided_yard())
  screen = press(edit state, "ll1{enter}w\t")
  expect screen.contains("│ .─.─. . ") and screen.contains("Your walk: 1 leaf")
  expect press(edit state, down.repeat(2)).contains("─.─#─#─#─#─#─#─#─#─#─#─#─# │")
  expect press(edit state, down.repeat(9)).contains("Zigzag (W): 49 leaves")
}

test "Tab goes back to the findings" {
  var state = app_in(divided_yard())
  expect not press(edit state, "{enter}w\t").contains("Answer:")
  expect press(edit state, "\t").contains("Answer:")
}

import ./app { App }
import ./screens { down, enter, left, press, right, up }

fn screen_after(keys: Str) -> Text {
  var state = App.new(1)
  press(edit state, enter + keys)
}

test "the map shows her route, and the clock what it cost" {
  screen = screen_after("{right}{right}{up}")
  expect screen.contains("│ ♣ ♣ @ ♣") and screen.contains("│ ♣─♣─♣ ♣")
  expect screen.contains("17:42 left")
}

test "h, j, k and l work like the arrows" {
  expect screen_after("llkkhj") == screen_after("{right}{right}{up}{up}{left}{down}")
}

test "she's told why she can't move" {
  expect screen_after(left).contains("The fence is in the way.")
  expect screen_after("lh".repeat(108) + "l").contains("There's no time left for that.")
}

import ./screens { down, enter, plain_lines, press }
import ./terms { terms_of }

test "the chosen exercise's threshold is stated before the walk and during it" {
  var state = App.new(1)
  before = press(edit state, down)
  during = press(edit state, enter)
  for screen in [before, during] {
    expect screen.contains("Wait   at under 10 aphids a leaf")
    expect screen.contains("Treat  at 10 or more aphids a leaf, with less than 1 ladybug per 20")
    expect screen.contains("Return at 10 or more aphids a leaf, with at least 1 ladybug per 20")
  }
}

test "each exercise starts with its own allowance" {
  (index, time) = each((0, "18:00"), (1, "15:00"), (2, "15:00"), (3, "10:00"), (4, "25:00"))
  var state = App.new(1)
  expect not press(edit state, down.repeat(index)).contains("…")
  expect press(edit state, enter).contains("{time} left")
}

test "the menu states the times and the standard for coverage that she'll be held to" {
  var state = App.new(1)
  lines = plain_lines(press(edit state, down.repeat(each(0..5))))
  for listed in Exercise.all {
    expect lines.has("│ {terms_of(listed).title} {terms_of(listed).minutes}:00 │")
  }

  expect lines[23] == "↑↓ choose Enter start ? help q quit"
  expect lines.has("A step takes 5s along a row or 8s across, and a leaf takes 15s.")
  expect lines.join(" ").contains(
    "For good coverage, sample two plants or more per block. No block may give more than twice as many leaves as another. Take at most half from beside the fence."
  )
}

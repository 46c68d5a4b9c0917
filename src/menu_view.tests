import ./screens { down, draw, enter, plain_lines, press, started, up }
import ./terms { terms_of }

test "the chosen exercise's threshold is stated before the walk and during it" {
  var state = App.new(1)
  before = press(edit state, down)
  during = press(edit state, enter)
  for screen in [before, during] {
    expect screen.contains("Wait   at under 10 aphids a leaf")
    expect screen.contains("Treat  at 10 or more aphids a leaf, with less than 1 ladybug per 20")
    expect screen.contains("Return at 10 or more aphids a leaf, with at least 1 ladybug per 20")
  }
}

test "each exercise starts with its own allowance" {
  (index, time) = each((0, "18:00"), (1, "15:00"), (2, "15:00"), (3, "10:00"), (4, "25:00"))
  var state = App.new(1)
  expect not press(edit state, down.repeat(index)).contains("…")
  expect press(edit state, enter).contains("{time} left")
}

test "the menu states the times and the standard for coverage that she'll be held to" {
  var state = App.new(1)
  lines = plain_lines(press(edit state, down.repeat(each(0..5))))
  for listed in Exercise.all {
    expect lines.has("│ {terms_of(listed).title} {terms_of(listed).minutes}:00 │")
  }

  expect lines[23] == "↑↓ choose Enter start ? help q quit"
  expect lines.has("A step takes 5s along a row or 8s across, and a leaf takes 15s.")
  expect lines.join(" ").contains(
    "For good coverage, sample two plants or more per block. No block may give more than twice as many leaves as another. Take at most half from beside the fence."
  )
}

const first_story = "It's early June, and the grower has seen winged aphids. There's time to spare."
const last_story = "This yard is near the threshold. Keep going until you've seen enough."

test "Up stops at the first exercise, and Down at the last" {
  var state = App.new(5)
  expect plain_lines(press(edit state, up)).has(first_story)
  expect plain_lines(press(edit state, down.repeat(5))).has(last_story)
  expect press(edit state, enter).starts_with("Close call, yard 5 ")
}

test "after a review, the menu still has her exercise chosen, and she can choose another" {
  var state = started(5, :close_call), fresh = App.new(5)
  menu = draw(edit state, "{enter}wm")
  expect menu.text().contains(last_story) and menu.runs() == draw(edit fresh, down.repeat(4)).runs()
  expect plain_lines(press(edit state, up + enter))[0].starts_with("Rain coming, yard 6 10:00 left")
}

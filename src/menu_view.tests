import ./screens { down, enter, press }

test "the chosen exercise's threshold is stated before the walk and during it" {
  var state = App.new(1)
  before = press(edit state, down)
  during = press(edit state, enter)
  for screen in [before, during] {
    expect screen.contains("Wait   at under 10 aphids a leaf")
    expect screen.contains("Treat  at 10 or more aphids a leaf, with less than 1 ladybug per 20")
    expect screen.contains("Return at 10 or more aphids a leaf, with at least 1 ladybug per 20")
  }
}

test "each exercise starts with its own allowance" {
  (index, time) = each((0, "18:00"), (1, "15:00"), (2, "15:00"), (3, "10:00"))
  var state = App.new(1)
  expect not press(edit state, down.repeat(index)).contains("…")
  expect press(edit state, enter).contains("{time} left")
}

import ./screens { enter, press }

test "a terminal that's too small says so, and keys spend no time there" {
  var state = App.new(1)
  _ = press(edit state, enter)
  expect press(edit state, "lll", each((79, 24), (80, 23))).contains("enlarge the terminal")
  expect press(edit state, "").contains("18:00 left")
}

test "the screen is centered in a large terminal" {
  var state = App.new(1)
  expect press(edit state, "", (100, 30)).lines()[3].starts_with("          Scouting")
}

import ./screens { enter, press }

test "a terminal that's too small says so, and keys spend no time there" {
  var state = App.new(1)
  _ = press(edit state, enter)
  expect press(edit state, "lll", each((79, 24), (80, 23))).contains("enlarge the terminal")
  expect press(edit state, "").contains("18:00 left")
}

test "the box and the review are kept too, while the terminal is too small" {
  var state = App.new(1)
  before = press(edit state, each("\rl1\r", "\rl1\rw", "\rl1\rw\t"))
  _ = press(edit state, "t\tbnm", (79, 24))
  expect press(edit state, "") == before
}

test "the screen is centered in a large terminal" {
  var state = App.new(1)
  expect press(edit state, "", (100, 30)).lines()[3].starts_with("          Scouting")
}

// Every key that some screen listens for, apart from q, and one that none does.
const keys = [
  "\r", "\t", "\x1b", "\x1b[A", "\x1b[B", "h", "l", " ", "3", "t", "w", "r", "b", "n", "m", "x",
]

test "whatever she types, all of the screen fits and she's told how to leave it" (
  yard: u32,
  choices: List<u8>,
) {
  var state = App.new(yard), session = ui.Session.new((80, 24))
  for choice in choices.first_items(25) {
    session.send_keys(keys[choice % keys.size])
    frame = session.render((edit provider) => with ui.View = edit provider { show(edit state) })
    expect not frame.text().contains("…") and frame.text().contains("q quit")
  }
}

test "q quits from every screen" {
  var state = App.new(1), session = ui.Session.new((80, 24))
  session.send_keys(each("q", "\rq", "\r\rq", "\r\rwq", "\r\rw\tq"))
  _ = session.render((edit provider) => with ui.View = edit provider { show(edit state) })
  expect session.has_quit()
}

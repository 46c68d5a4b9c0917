import ./screens { draw, draw_in, enter, escape, lopsided_walk, pick_keys, press, quits, started }

test "a terminal that's too small says so, and keys spend no time there" {
  var state = started(1)
  expect press(edit state, "lll", each((79, 24), (80, 23))).contains("enlarge the terminal")
  expect press(edit state, "").contains("18:00 left")
}

test "the box and the review are kept too, while the terminal is too small" {
  var state = App.new(1)
  before = press(edit state, each("\rl1\r", "\rl1\rw", "\rl1\rw\t"))
  _ = press(edit state, "t\tbnm", (79, 24))
  expect press(edit state, "") == before
}

test "the screen is centered in a large terminal" {
  var state = App.new(1)
  expect press(edit state, "", (100, 30)).lines()[3].starts_with("          Scouting")
}

// Every key that some screen listens for, apart from q, and one that none does.
const keyboard: List<Text> = [
  "\r", "\t", "\x1b", "\x1b[A", "\x1b[B", "h", "l", " ", "3", "t", "w", "r", "b", "n", "m", "?",
  "u", "x",
]

test "whatever she types, all of the screen fits and she's told how to leave it" (
  yard: u32,
  choices: List<u8>,
) {
  var state = App.new(yard), session = ui.Session.new((80, 24))
  for key in pick_keys(choices, keyboard, 25) {
    frame = draw_in(edit session, edit state, key)
    way_out = if state.is_card_open { "Any key closes" } else { "q quit" }
    expect not frame.text().contains("…") and frame.text().contains(way_out)
  }
}

test "q quits at once from every screen, if she has no time to lose" {
  var state = App.new(5)
  _ = press(
    edit state,
    each("", "\r", "\rh", "\r\r", "\r\rw", "\r\rw\t", "\r{lopsided_walk}\rt", "\rl\rwn", "\rl\rwm"),
  )
  expect quits(edit state, "q")
}

test "q quits at once if she has taken back every step" {
  var state = started(5)
  expect not quits(edit state, "llkuuqn")
  expect quits(edit state, each("uq", "uuq"))
}

test "q quits at once in a terminal that's too small, even if it was asking or showing the card" {
  var state = App.new(5)
  before = press(edit state, each("\rl", "\rl\r", "\rlq", "\rl\rq", "?", "\rl?"))
  size = each((79, 24), (80, 23))
  expect not quits(edit state, "yn{escape}", size) and press(edit state, "") == before
  expect quits(edit state, "q", size)
}

const question = "Quit and lose this visit?"

test "after a step or a leaf q asks, in the yard or the box, and y then quits" {
  var state = started(5)
  expect not quits(edit state, "{each("l", "1", "1".repeat(72))}{each("", enter)}yq")
  screen = press(edit state, "")
  expect screen.contains(question) and screen.contains("y quit  n keep scouting")
  expect quits(edit state, "y")
}

test "Esc goes back from the question to the box, and then to the yard" {
  var state = started(5)
  yard = press(edit state, "l1")
  expect yard.contains("Row 8, plant 2") and yard.contains("1 leaf") and yard.contains("17:40 left")
  box = press(edit state, enter)
  asking = press(edit state, "q")
  expect asking.contains(question) and not asking.contains("What do you recommend?")
  expect not quits(edit state, "wql2{enter}") and press(edit state, "") == asking
  expect press(edit state, escape) == box
  expect press(edit state, escape) == yard
  expect press(edit state, "qn") == yard
}

// Joins the chosen keys, and leaves out the unwanted ones.
fn typing(choices: [u8], unwanted: [Str]) -> Text {
  pick_keys(choices, keyboard, 25).filter(key => not unwanted.has(key)).join("")
}

test "whatever she types while it asks, her visit is as she left it" (
  yard: u32,
  walk: List<u8>,
  strays: List<u8>,
) {
  var state = started(yard)

  // A u could give her all of her time back, and then q wouldn't ask.
  before = draw(edit state, "l{typing(walk, ["t", "w", "r", "?", "u"])}")
  var undisturbed = copy state
  asking = draw(edit state, "q")
  expect not quits(edit state, "q{typing(strays, ["n", escape])}q")
  expect draw(edit state, "").runs() == asking.runs()
  expect draw(edit state, each("n", escape)).runs() == before.runs()
  expect press(edit state, "{enter}t\t") == press(edit undisturbed, "{enter}t\t")
}

import ./app { App }
import ./screens { down, draw, draw_in, enter, escape, lap, plain_lines, press, started }

const title = "When have you seen enough?"

test "the menu and the yard list ?, which shows the whole card" {
  var state = App.new(5)
  expect press(edit state, each("", enter)).lines()[23].contains("? help")
  expect plain_lines(press(edit state, "?")) == [
    title,
    "Your margin is the aphid threshold divided by the square root of the number of",
    "different plants that you've sampled, rounded up to a tenth. It's a rule of",
    "thumb for teaching. The truth may lie outside it, and a scout who has seen",
    "enough can still be wrong.",
    "",
    "Your standing is the first of these that applies, by the numbers that you see:",
    "Not covered yet Your coverage is poor.",
    "Aphids too close to call Your average plus the margin reaches the threshold,",
    "and your average minus the margin doesn't.",
    "Ladybugs too close to call Your average reaches the threshold, and you have",
    "from 16 to 25 aphids per ladybug.",
    "Enough to decide You've seen enough. A later leaf can undo that.",
    "",
    "Your timing is the first of these that applies when you recommend:",
    "Late You went on for over 3:00 after you had first seen enough.",
    "Good You've seen enough.",
    "Early You haven't seen enough, and have 3:00 or more left.",
    "Ran out You haven't seen enough, but have little or no time left.",
    "",
    "For good coverage, sample two plants or more per block. No block may give more",
    "than twice as many leaves as another. Take at most half from beside the fence.",
    "",
    "Any key closes this card. It costs no time.",
  ]
}

// The last four are Backspace, Ctrl-L, Ctrl-Z and F5.
const any_key = [
  "l",
  "q",
  "?",
  " ",
  "2",
  "t",
  "é",
  "\t",
  enter,
  escape,
  down,
  "\x7f",
  "\x0c",
  "\x1a",
  "\x1b[15~",
]

test "any key closes the card, and does nothing else" {
  var state = App.new(5), session = ui.Session.new((80, 24))
  before = draw(edit state, down + down + each("", "{enter}{lap}"))
  after = draw_in(edit session, edit state, "?{each(any_key)}")
  expect after.runs() == before.runs() and not session.has_quit()
}

test "the key after the one that closes it works as usual" {
  var state = App.new(5), undisturbed = App.new(5)
  expect press(edit state, "?x{down}?x{enter}?xl?x1?xq")
    == press(edit undisturbed, "{down}{enter}l1q")
}

test "she can read the card when her time is up" {
  var state = started(5)
  expect press(edit state, "1".repeat(72) + "?").contains(title)
}

test "? does nothing in the box, in the question about quitting or in the review" {
  var state = started(5, :hot_spots)
  before = press(edit state, lap + each("\r", "q", "\rq", "\rr", "\rr\t"))
  expect press(edit state, "?") == before and not state.is_card_open
}

// Helpers that run the screens with no terminal.
import extra/term_ui as ui
import extra/tui { Frame }
import ./app { App }
import ./exercise { Exercise }
import ./outing { Outing, YardNumber }
import ./tally { Insects }
import ./view
import ./yard { Yard }

pub const enter = "\r"
pub const escape = "\x1b"
pub const up = "\x1b[A"
pub const down = "\x1b[B"
pub const right = "\x1b[C"
pub const left = "\x1b[D"

// The key for each recommendation, and what the review calls it.
pub const answers: List<(Text, Text)> = [("t", "Treat"), ("w", "Wait"), ("r", "Return")]

// Takes 24 of its 36 leaves from the gate's block and the next.
pub const lopsided_walk =
  "k1234l1234l1234llll1234l1234l1234kkllll1l1lllll1l1k1h1hhhhh1h1hhhhh1h1h1h1"

// Takes 8:15, and one leaf from each of 16 plants, with good coverage.
pub const lap = "kkl1lll1lll1lll1lll1lll1lll1lll1kkk1hhh1hhh1hhh1hhh1hhh1hhh1hhh1"

// The lap of yard 33 in "First walk", with all four leaves wherever the first is bad.
pub const chasing_walk =
  "kkl1234lll1lll1lll1lll1lll1234lll1234lll1kkk1hhh1hhh1234hhh1234hhh1234hhh1hhh1hhh1"

// Samples two clumps of eight plants, where the blocks' corners meet.
pub const bunched_walk = "kkkllll1k1l1j1l1k1l1j1lllllllll1k1l1j1l1k1l1j1"

// Turns a test's generated numbers into at most `limit` keys from this keyboard.
pub fn pick_keys(choices: [u8], keyboard: [Text], limit: Size) -> List<Text> {
  choices.first_items(limit).map(choice => keyboard[choice % keyboard.size])
}

// Starts an exercise in the yard that has this number.
pub fn started(yard_number: YardNumber, exercise: Exercise = :first_walk) -> App {
  var state = App { exercise, next_yard_number: yard_number }
  state.start()
  state
}

// Starts an exercise in this yard, in place of the one that its number would grow.
pub fn app_in(hidden: Yard, exercise: Exercise = :first_walk, yard_number: YardNumber = 1) -> App {
  App {
    screen: :walking(Outing.new(exercise, yard_number, hidden)),
    exercise,
    next_yard_number: yard_number + 1,
  }
}

// Starts "First walk" in a yard that has these insects on every leaf.
pub fn app_with(aphids: u16, ladybugs: u16) -> App {
  app_in(Yard.filled_by(_ => Insects { aphids, ladybugs }))
}

// Types the keys in a session that the caller keeps. Alt is off, as it is in main.
pub fn draw_in(edit session: ui.Session, edit state: App, keys: Str) -> Frame {
  session.send_keys(keys, uses_alt: false)
  session.render((edit provider) => with ui.View = edit provider { view.show(edit state) })
}

// Types the keys, and returns what's then on the screen.
pub fn draw(edit state: App, keys: Str, size: (Int, Int) = (80, 24)) -> Frame {
  var session = ui.Session.new(size)
  draw_in(edit session, edit state, keys)
}

// The same, without the styles.
pub fn press(edit state: App, keys: Str, size: (Int, Int) = (80, 24)) -> Text {
  draw(edit state, keys, size).text()
}

// Types the keys, and returns whether they end the program.
pub fn quits(edit state: App, keys: Str, size: (Int, Int) = (80, 24)) -> Bool {
  var session = ui.Session.new(size)
  _ = draw_in(edit session, edit state, keys)
  session.has_quit()
}

// The lines of a screen, with one space between their words.
pub fn plain_lines(screen: Str) -> List<Text> {
  screen.lines().map(line => line.words().list().join(" "))
}

// The lines inside the box that asks for her recommendation, without the screen behind it.
pub fn box_lines(screen: Str) -> List<Text> {
  lines = screen.lines()
  top = lines.find_where(line => line.contains("╭ What do you")) else panic("the box isn't open")
  bottom = lines.find_where(line => line.contains("╰")) else panic("the box has no bottom")
  inside = lines[top + 1..bottom].join("\n").replace("│", "")
  plain_lines(inside).filter(line => not line.is_empty())
}

// The lines of the review's findings, after she takes this walk and answers with this key.
pub fn findings_after(take state: App, walk: Str, key: Str) -> List<Text> {
  plain_lines(press(edit state, walk + enter + key))
}

// The two lines of the review's finding on timing.
pub fn timing_in(lines: [Text]) -> List<Text> {
  first = lines.find_where(line => line.starts_with("Timing:")) else panic("it has no such finding")
  copy lines[first..first + 2]
}

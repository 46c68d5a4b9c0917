// Helpers that run the screens with no terminal.
import extra/term_ui as ui
import extra/tui { Frame }
import ./app { App }
import ./outing { Outing }
import ./view
import ./visit { Visit }
import ./yard { Yard }

pub const enter = "\r"
pub const escape = "\x1b"
pub const up = "\x1b[A"
pub const down = "\x1b[B"
pub const right = "\x1b[C"
pub const left = "\x1b[D"

// Starts the first exercise in this yard.
pub fn app_in(hidden: Yard) -> App {
  visit = Visit.new(hidden, 18m)
  App {
    screen: :walking(Outing { exercise: :first_walk, yard_number: 1, visit }),
    next_yard_number: 2,
  }
}

// Types the keys, and returns what's then on the screen.
pub fn draw(edit state: App, keys: Str, size: (Int, Int) = (80, 24)) -> Frame {
  var session = ui.Session.new(size)
  session.send_keys(keys)
  session.render((edit provider) => with ui.View = edit provider { view.show(edit state) })
}

// The same, without the styles.
pub fn press(edit state: App, keys: Str, size: (Int, Int) = (80, 24)) -> Text {
  draw(edit state, keys, size).text()
}

// Centers the current screen in the terminal, and handles the keys that work everywhere.
import extra/term_ui as ui
import ./app { App }
import ./card_view
import ./menu_view
import ./review_view
import ./walk_view

const screen_width = 80
const screen_height = 24

// This runs again after every key, so the screens change the state only inside a key's handler.
pub fn show(edit state: App) {
  // Whatever she types, her visit goes on until it's reviewed.
  claim if (old state).screen is :walking(before) {
    match state.screen {
      :walking(after) => after.continues(before)
      :reviewing(shown) => shown.judges(before)
      :menu => false
    }
  }

  // Being asked about quitting leaves her visit exactly as it was.
  claim if (old state).screen is :walking(before) {
    if state.screen is :walking(after) {
      if before.is_quitting or after.is_quitting { after.is_as_left(before) }
    } else {
      not before.is_quitting
    }
  }

  claim if (old state).screen is :reviewing(before) and state.screen is :reviewing(after) {
    after.has_findings_of(before)
  }

  // From the key that opens the card to the one that closes it, nothing else changes.
  claim if (old state).is_card_open or state.is_card_open {
    identical(state, App { ..old state, is_card_open: state.is_card_open })
  }

  ui.with_size((columns, rows) => {
    if columns < screen_width or rows < screen_height {
      ui.text(
        "Please enlarge the terminal to {screen_width} by {screen_height}, or press q to quit."
      )
    } else {
      margins = ((columns - screen_width) / 2, (rows - screen_height) / 2)
      ui.column(height: :fill, padding: margins, () => show_card_or_screen(edit state))
    }
  })

  // This has to come last, so that the yard's screen can take q and ask her first.
  if ui.is_pressed(:char('q')) { ui.quit() }
}

fn show_card_or_screen(edit state: App) {
  if state.is_card_open {
    if card_view.show() { state.is_card_open = false }
  } else if state.offers_card() and ui.is_pressed(:char('?')) {
    state.is_card_open = true
  } else {
    show_screen(edit state)
  }
}

fn show_screen(edit state: App) {
  match edit state.screen {
    :menu => menu_view.show(edit state)
    :walking(current) => if walk_view.show(edit current) is some(decision) {
      state.recommend(decision)
    }
    :reviewing(shown) => {
      review_view.show(edit shown)
      if ui.is_pressed(:char('n')) { state.start() }
      if ui.is_pressed(:char('m')) { state.screen = :menu }
    }
  }
}

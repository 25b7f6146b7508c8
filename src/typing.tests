// Plays the game by its keys, with no terminal, for every test of the interface.
import extra/term_ui as ui
import extra/tui { Frame }
import ./app { App }
import ./letters
import ./view

pub const up = "\x1b[A"
pub const down = "\x1b[B"
pub const right = "\x1b[C"
pub const left = "\x1b[D"
pub const escape = "\x1b"

pub const smallest_window = (80, 24)

// Handles the keys that the session has been sent, and checks that no line is cut short.
pub fn render(edit session: ui.Session, edit app: App) -> Frame {
  frame = session.render((edit provider) => with ui.View = edit provider { view.show(edit app) })
  expect not frame.text().contains("…")
  frame
}

// All that some keys lead to.
pub data Outcome { app: App, screen: Text, has_quit: Bool }

pub fn after_typing(take app: App, keys: Str) -> Outcome {
  var session = ui.Session.new(smallest_window)
  session.send_keys(keys, uses_alt: false)
  screen = render(edit session, edit app).text()
  Outcome { app, screen, has_quit: session.has_quit() }
}

pub fn screen_of(take app: App, keys: Str = "") -> Text { after_typing(app, keys).screen }

// Puts away any letters that are open.
pub fn after_reading(take app: App) -> App {
  while app.mode is :reading(_) { app = after_typing(app, "\r").app }
  app
}

// Types each move's keys on its day. Otherwise it puts away letters and waits, until the morning of
// day `until` or the game's last.
pub fn played(seed: u32, moves: [(Int, Str)], until: Int) -> App {
  var app = App.new(seed)
  while app.game.today < until and app.game.ending() is none {
    today = app.game.today
    keys = moves.first_where(move => move.0 == today).map(move => move.1) else " "
    app = after_typing(after_reading(app), keys).app
    expect app.game.today == today + 1
  }

  app
}

// Plays on until the ending is shown.
pub fn finished(seed: u32, moves: [(Int, Str)]) -> App {
  after_reading(played(seed, moves, letters.last_day))
}

pub fn replay_of(ended: App, day: Int) -> Text { screen_of(ended, "\r" + right.repeat(day - 1)) }

// You start at Alder with a Coral ticket and two Jade, and Robin is at Marram.
pub const deal_2 = App.new(2)

// In deal 2, these wait until Robin's first letter opens.
pub const until_first_letter = "      "

// In deal 2, you promise Haven, sail there by Dunlin, put away the letter that follows you, and
// wait until Robin comes.
pub const winning_keys = "1h\r\r\r\r \r    \r" + " ".repeat(10)

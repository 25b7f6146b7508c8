// Plays games by their keys at 80 by 24, for several files' tests.
import extra/term_ui as ui
import ./app { App }
import ./letters
import ./view

pub fn type_keys(edit app: App, keys: Str) -> Text {
  var session = ui.Session.new((80, 24))
  session.send_keys(keys, uses_alt: false)
  screen = session.render((edit provider) => with ui.View = edit provider { view.show(edit app) })
  expect not screen.text().contains("…")
  screen.text()
}

// Types each move's keys on its day. Otherwise it puts away letters and waits, until the morning of
// day `until` or the game's last.
pub fn played(seed: u32, moves: [(Int, Str)], until: Int) -> App {
  var app = App.new(seed)
  while app.game.today < until and app.game.ending() is none {
    while app.mode is :reading(_) { _ = type_keys(edit app, "\r") }
    today = app.game.today
    _ = type_keys(edit app, moves.first_where(move => move.0 == today).map(move => move.1) else " ")
    expect app.game.today == today + 1
  }

  app
}

// Plays on until the ending is shown.
pub fn finished(seed: u32, moves: [(Int, Str)]) -> App {
  var app = played(seed, moves, letters.last_day)
  while app.mode is :reading(_) { _ = type_keys(edit app, "\r") }
  app
}

pub fn screen_of(take start: App, keys: Str = "") -> Text {
  var app = start
  type_keys(edit app, keys)
}

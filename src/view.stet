// What each mode shows, and what each key does.
import extra/term_ui as ui
import extra/tui { Style }
import ./app { App, random_deal }
import ./board
import ./chart { Port }
import ./desk
import ./form { Form }
import ./help
import ./letters { Card }
import ./replay
import ./story
import ./traveler { Refusal }
import ./words

const min_columns = 80
const min_rows = 24

const time_per_replayed_day = 2s

// This runs again after every key, so change the state only inside a handler.
pub fn show(edit app: App) {
  ui.intercept_keys(_ => {
    app.refusal = none
    false
  })

  ui.with_size((columns, rows) => {
    if columns < min_columns or rows < min_rows {
      ui.text("Please make this window at least {min_columns} columns by {min_rows} rows.")
    } else {
      show_mode(edit app) catch refusal { app.refusal = refusal }
    }

    offer_quit(edit app)
    if app.refusal is some(refusal) {
      ui.label(refusal.message, style: Style { color: :red, bold: true })
    } else {
      ui.key_help()
    }
  })
}

fn show_mode(edit app: App) {
  match copy app.mode {
    :help => helping(edit app)
    :sailing => sailing(edit app)
    :reading(index) => reading(edit app, index)
    :writing(draft) => writing(edit app, draft)
    :choosing_address(picked) => choosing_address(edit app, picked)
    :postbag => postbag(edit app)
    :ended => ended(edit app)
    :replay(index, is_playing) => replaying(edit app, index, is_playing)
  }
}

// A game that's under way would be lost, and q is next to a, so this asks first. Until the ending
// is shown, you can't know that there's one.
fn offer_quit(edit app: App) {
  if is_letter_pressed('q', help: "quit") {
    has_begun = app.game.today > 1 or not app.game.you.sent.is_empty()
    is_under_way = has_begun and app.mode is not :ended and app.mode is not :replay(_, _)
    if is_under_way { app.is_confirming_quit = true } else { ui.quit() }
  }

  if app.is_confirming_quit {
    ui.dialog("quit", "Give up on {words.partner_name}?", () => {
      if is_letter_pressed('y', help: "quit") { ui.quit() }
      if is_letter_pressed('n', help: "keep playing") or ui.is_pressed(:escape) {
        app.is_confirming_quit = false
      }

      ui.key_help()
    })
  }
}

fn helping(edit app: App) {
  help.show()
  if ui.is_pressed(:enter, help: "play") or ui.is_pressed(:escape) { app.mode = :sailing }
}

fn sailing(edit app: App) {
  (you, today) = (app.game.you, app.game.today)
  board.show(you, today, app.course)
  desk.area(() => desk.show_status(you, today, app.course, app.next_address()))

  offer_travel(edit app)
  offer_cards(edit app)
  offer_address(edit app)
  if is_letter_pressed('r', help: "letters") { app.mode = :postbag }
  if ui.is_pressed(:char('?'), help: "rules") { app.mode = :help }
}

fn offer_travel(edit app: App) {
  (here, course) = (app.game.you.port(), app.course)
  is_ashore = here is not none
  if pressed_port() is some(port) { app.course = port }
  if course is some(port) {
    if is_ashore and here != port and ui.is_pressed(:enter, help: "sail") { app.sail_toward(port) }
    if ui.is_pressed(:escape, help: "clear") { app.course = none }
  }

  if ui.is_pressed(:char(' '), help: if is_ashore { "wait a day" } else { "sail on" }) {
    app.end_day(none, course)
  }
}

fn offer_cards(edit app: App) {
  for card in Card.all {
    if ui.is_pressed(:char(board.card_key(card))) {
      app.mode = :writing(Form.new(card, app.game.you, app.game.today, app.course))
    }
  }
}

// At sea, p isn't listed, but pressing it says why it does nothing.
fn offer_address(edit app: App) {
  is_ashore = app.game.you.place is :ashore(_)
  if is_letter_pressed('p', help: if is_ashore { "mail" } else { "" }) {
    here = app.game.you.port() else fail Refusal.at_sea
    picked = if app.next_address() is :send_to(port) { port } else { here }
    app.mode = :choosing_address(picked)
  }
}

// Space doesn't close a letter, so that someone who's waiting out the days can't skip one.
fn reading(edit app: App, index: Size) {
  (you, today) = (app.game.you, app.game.today)
  board.show(you, today, none)
  desk.area(() => desk.show_letter(you, you.received[index], today))
  if ui.is_pressed(:enter, help: "put the letter away") { app.read_from(index + 1) }
}

fn writing(edit app: App, take start: Form) {
  (you, today) = (app.game.you, app.game.today)
  var letter = start
  board.show(you, today, letter.selected_port())
  desk.area(() => form.show(letter, you, today))

  is_last = letter.blank is :destination
  if ui.is_pressed(:enter, help: if is_last { "mail it" } else { "next" }) {
    if is_last { return app.finish_letter(letter.draft) }
    letter.move(1)
  }

  if pressed_port() is some(port) { letter.choose_port(port) }
  if ui.is_pressed(:left, help: "change") { letter.adjust(-1, today) }
  if ui.is_pressed(:right, help: "change") { letter.adjust(1, today) }
  if ui.is_pressed(:down) { letter.move(1) }
  if ui.is_pressed(:up) or ui.is_pressed(:backspace, help: "back") { letter.move(-1) }
  app.mode = if ui.is_pressed(:escape, help: "discard") { :sailing } else { :writing(letter) }
}

fn choosing_address(edit app: App, picked: Port) {
  (you, today) = (app.game.you, app.game.today)
  here = you.port() else panic("a traveler at sea is choosing an address")
  board.show(you, today, app.course, picked)
  desk.area(() => desk.show_address(here, picked))

  if ui.is_pressed(:enter, help: "keep") { app.choose_address(picked) }
  if pressed_port() is some(port) { app.mode = :choosing_address(port) }
  if ui.is_pressed(:left, help: "change") { app.mode = :choosing_address(picked.shifted(-1)) }
  if ui.is_pressed(:right, help: "change") { app.mode = :choosing_address(picked.shifted(1)) }
  if ui.is_pressed(:escape, help: "discard") { app.mode = :sailing }
}

fn postbag(edit app: App) {
  board.heading(app.game.today)
  desk.show_postbag(app.game.you, app.game.today)
  if ui.is_pressed(:escape, help: "back") or is_letter_pressed('r') { app.mode = :sailing }
}

fn ended(edit app: App) {
  (you, today) = (app.game.you, app.game.today)
  ending = app.game.ending() else panic("the game hasn't ended")
  board.show(you, today, none)
  desk.area(() => {
    ui.panel("The end of deal {app.game.seed}", height: :fill, padding: (1, 0), () => {
      ui.label(story.outcome(ending, today), style: Style { bold: true })
      ui.spacer()
      ui.label("Press Enter to see both journeys, and what each of you believed.")
    })
  })

  if ui.is_pressed(:enter, help: "replay") { app.mode = :replay(0, true) }
  offer_new_game(edit app)
}

fn replaying(edit app: App, index: Size, is_playing: Bool) {
  pages = app.game.story() else panic("the game hasn't ended")
  replay.show(pages, index, app.game.ending() else panic("a story has no ending"))

  last = pages.size - 1
  if ui.is_pressed(:left, help: "back") { app.mode = :replay(max(index - 1, 0), false) }
  if ui.is_pressed(:right, help: "next") { app.mode = :replay(min(index + 1, last), false) }
  if ui.is_pressed(:char(' '), help: if is_playing { "pause" } else { "play" }) {
    app.mode = :replay(if index == last { 0 } else { index }, not is_playing)
  }

  if is_playing and ui.every("replay", time_per_replayed_day) {
    app.mode = :replay(index + 1, index + 1 < last)
  }

  offer_new_game(edit app)
}

fn offer_new_game(edit app: App) {
  if is_letter_pressed('n', help: "new deal") { app = App.new(random_deal()) }
  if is_letter_pressed('s', help: "same deal") { app = App.new(app.game.seed) }
}

// A letter works in either case, and is listed in lower case.
fn is_letter_pressed(letter: Char, help: Str = "") -> Bool {
  ui.is_pressed(:char(letter.lower_ascii()), help: help)
    or ui.is_pressed(:char(letter.upper_ascii()))
}

// Returns the port whose first letter was pressed.
fn pressed_port() -> Port? {
  Port.all.first_where(port => is_letter_pressed(Char(port.title[0])))
}

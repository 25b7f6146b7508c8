// Whole games in which Robin's letters tell you where Robin can go, played by their keys.
import ./app { App }
import ./typing { played, screen_of }

const unknown = "You don't know yet where Robin can go."
const right = "\x1b[C"

// Puts away any letters that are open, and then types these keys.
fn after_reading(app: App, keys: Str) -> Text {
  unread = if app.mode is :reading(index) { app.game.you.received.size - index } else { 0 }
  screen_of(app, "\r".repeat(unread) + keys)
}

// Returns the list of letters as one line, so that a sentence reads the same if it's wrapped.
fn list_of(app: App) -> Text {
  after_reading(app, "r").replace("│", "").words().list().join(" ")
}

test "until a letter comes, you don't know where Robin can go" {
  app = played(2, [], each(1, 3))
  expect list_of(app).contains(unknown)
}

const first_reach =
  "Robin can reach Corra, Fulmar, Gannet, Haven, Isola, Jasper, Kestrel, Lorne and Marram."

test "after the first letter, the list names every port, under your addresses" {
  app = played(2, [], 4)
  expect screen_of(app).contains("could you be at Gannet")
  expect list_of(app).contains("You have no forwarding addresses. {first_reach}")
}

fn with_fewer_tickets(day: Int) -> App {
  ask = "2a\r{right.repeat(6)}\rl\r "
  played(38, [(1, "1f\r\rl\r "), (2, ask)], day)
}

test "a later letter names fewer ports, once Robin has spent a ticket" {
  fourth = list_of(with_fewer_tickets(4))
  expect fourth.contains("Promise: Fulmar by day 10") and fourth.contains("Ask: Alder by day 16")
  expect fourth.contains("Robin can reach Fulmar, Gannet, Isola, Jasper, Lorne and Marram.")

  eighth = with_fewer_tickets(8)
  expect screen_of(eighth).contains("Cancel, written at Isola")
  expect list_of(eighth).contains("Robin can reach Fulmar, Gannet, Isola, Jasper and Lorne.")
}

test "with no tickets left, Robin can reach one port" {
  app = played(16, [(1, "1l\r\rb\r ")], 10)
  expect screen_of(app).contains("A letter from Robin! Cancel")
  expect list_of(app).contains("Robin can reach Gannet.")
}

test "a letter that's held for you tells you nothing" {
  app = played(2, [(1, "pa\rd\r")], 5)
  expect app.game.you.received.is_empty() and list_of(app).contains(unknown)
}

// This is the open question in NOTES.md.
test "Robin's sailings don't show in the list, with no letter to bring the news" {
  story = played(2, [], 17).game.story() else panic("the game hasn't ended")
  robin = story[10].partner
  expect robin.sent.size == 1 and robin.route_to(:marram) is none
  expect list_of(played(2, [], 12)).contains(first_reach)
}

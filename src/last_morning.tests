// Whole games that end on a morning when letters come, played by their keys.
import ./app { App }
import ./typing { played, screen_of }

test "a letter of the last morning is opened before the game is lost" {
  app = played(521, [], 17)
  expect screen_of(app).contains("Day 17/17")
  expect screen_of(app).contains("Promise, written at Corra on day 12")
  expect screen_of(app).contains("I will be at Gannet by day 17.")
  expect not screen_of(app).contains("You never meet.")
  expect screen_of(app, "\r").contains("You never meet.")
}

fn before_meeting() -> App {
  promise_dunlin = "1d\r{"\x1b[D".repeat(3)}\ra\r\r"
  played(141, [(1, "1g\r\ra\r\r"), (3, "\r"), (6, promise_dunlin)], 17)
}

test "the letters of the morning that you meet are opened in turn, and then you meet" {
  app = before_meeting()
  expect app.game.you.sent.map(letter => letter.meeting.day) == [10, 12]
  for index, written in [1, 5] {
    screen = screen_of(app, "\r".repeat(index))
    expect screen.contains("A letter from Robin! Ask") and screen.contains(" on day {written} ─")
    expect screen.contains("Day 11/17") and not screen.contains("You meet")
  }

  expect screen_of(app, "\r\r").contains("at Dunlin! You meet on day 11.")
}

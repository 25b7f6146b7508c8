// The ending and the replay, by their keys. replay.tests goes through what each day's screen shows.
import extra/term_ui as ui
import ./app { App }
import ./letters { last_day }
import ./players { play_day }
import ./typing {
  after_reading, after_typing, deal_2, left, render, right, screen_of, smallest_window,
  winning_keys,
}

test "the game ends with the meeting, and Space can't skip past that" {
  expect screen_of(deal_2, winning_keys).contains("There's Robin, on the quay at Haven!")
}

test "the ending comes up on the morning that you meet, and names the port and the day" {
  var wins = Set<Text>()
  for seed in 0..90 {
    var app = App.new(u32(seed))
    while app.game.ending() is none {
      expect app.mode is not :ended
      play_day(edit app, :writes)
    }

    app = after_reading(app)
    (screen, today) = (screen_of(app), app.game.today)
    expect app.mode is :ended
    if app.game.ending() is some(:met(port)) {
      expect screen.contains("on the quay at {port.title}! You meet on day {today}.")
      wins.add(port.title)
      wins.add("day {today}")
    } else {
      expect screen.contains("You never meet.") and today == last_day
    }
  }

  expect ["Gannet", "Haven", "day 6", "day 17"].all(win => wins.has(win))
}

test "the replay shows both journeys, with the beliefs of the day" {
  screen = screen_of(deal_2, winning_keys + "\r")
  expect screen.contains("You, with ♦ ♣") and screen.contains("Robin, with")
  expect screen.lines().any(line => {
    line.contains("meet at Haven by day 10") and line.contains("meet at Gannet by day 13")
  })

  expect screen.contains("Your letters are crossing at sea.")
}

test "the replay plays by itself and stops at the end, and the arrows step through it" {
  var app = after_typing(deal_2, winning_keys + "\r").app, session = ui.Session.new(smallest_window)
  for _ in 0..20 {
    _ = render(edit session, edit app)
    session.advance(2s)
  }

  expect app.mode == :replay(app.game.today - 1, false)
  expect render(edit session, edit app).text().contains("You meet on day")
  expect screen_of(deal_2, "{winning_keys}\r{left}{right}{right}").contains("Day 3/17")
}

test "the replay's line about unread letters fits, when they lie at eight ports" {
  letters_keys = "1\r\rk\r 3f\r 1\r\re\r 3i\r 1\r\rl\r 2\r\rc\r 2\r\rh\r"
  screen = screen_of(deal_2, "pa\rd\r {letters_keys}{" ".repeat(8)}\r{right.repeat(13)}")
  expect screen.contains("8 letters lie unread at 8 ports.")
}

test "s starts the same deal again" {
  expect after_typing(deal_2, winning_keys + each("s", "\rs")).app == deal_2
}

// What holds on every screen: the window's size, and a letter key's case.
import clock
import ./typing {
  after_typing, deal_2, escape, render, screen_of, smallest_window, until_first_letter,
  winning_keys,
}

test "a window that's too small says so, and doesn't play" {
  var app = copy deal_2, session = ui.Session.new(each((79, 24), (80, 23)))
  session.send_keys(" ")
  expect render(edit session, edit app).text().contains("at least 80 columns")
    and app.game.today == 1
}

test "any keys can be pressed, and every screen fits" (seed: u32, choices: [u8; 120]) {
  var app = App.new(seed), session = ui.Session.new(smallest_window)
  _ = render(edit session, edit app)
  for choice in choices {
    events =
      session.active_events().filter(event => event is not :key(:char('q' | 'n' | 'A'..='Z'), _))

    // Half of the keys are Enter or Space, or else few games would get to their end.
    if choice % 2 == 0 {
      session.send_keys(if choice % 4 == 0 { "\r" } else { " " })
    } else {
      session.send_event(events[choice / 2 % events.size])
    }

    _ = render(edit session, edit app)
  }
}

test "with Caps Lock on, R opens and closes the letters, and P chooses an address" {
  expect after_typing(deal_2, " R").app.mode is :postbag
  expect screen_of(deal_2, " P").contains("Hold my mail here at ‹Alder›")
  expect after_typing(deal_2, each(" RR", " P{escape}")) == after_typing(deal_2, " ")
}

test "with Caps Lock on, Q asks, N keeps playing and Y quits" {
  expect screen_of(deal_2, " Q").contains("Give up on Robin?")
  expect after_typing(deal_2, " QN") == after_typing(deal_2, " ")
  expect after_typing(deal_2, " QNQY").has_quit
}

test "with Caps Lock on, S starts the same deal again, and N a new one" {
  ending = winning_keys + each("", "\r")
  expect after_typing(deal_2, ending + "S").app == deal_2
  fresh = after_typing(deal_2, ending + "N").app
  expect fresh == App.new(fresh.game.seed) and fresh.game.seed != 2
}

test "on every screen, every letter does the same in either case" {
  // These lead to each mode, to the sea, to a form's last blank and to the question about quitting.
  keys = each(
    "",
    " ",
    "?",
    until_first_letter,
    "1",
    "p",
    "r",
    "h\r",
    "1\r\r",
    " q",
    winning_keys,
    winning_keys + "\r",
  )
  for letter in "abcdefghijklmnopqrstuvwxyz".chars {
    // With these fakes, any new deal is the same one each time.
    upper = with Random = clock.FakeRandom.new() {
      after_typing(deal_2, "{keys}{letter.upper_ascii()}")
    }

    lower = with Random = clock.FakeRandom.new() { after_typing(deal_2, "{keys}{letter}") }
    expect upper == lower
  }
}

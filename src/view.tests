import clock
import ./game { Game }
import ./letters { last_day }
import ./luck
import ./players { play_day }
import ./typing {
  Outcome, after_reading, after_typing, deal_2, escape, left, render, right, screen_of,
  smallest_window, until_first_letter, winning_keys,
}

test "a window that's too small says so, and doesn't play" {
  var app = copy deal_2, session = ui.Session.new(each((79, 24), (80, 23)))
  session.send_keys(" ")
  expect render(edit session, edit app).text().contains("at least 80 columns")
    and app.game.today == 1
}

test "the game ends with the meeting, and Space can't skip past that" {
  expect screen_of(deal_2, winning_keys).contains("There's Robin, on the quay at Haven!")
}

test "the ending comes up on the morning that you meet, and names the port and the day" {
  var wins = Set<Text>()
  for seed in 0..90 {
    var app = App.new(u32(seed))
    while app.game.ending() is none {
      expect app.mode is not :ended
      play_day(edit app, :writes)
    }

    app = after_reading(app)
    (screen, today) = (screen_of(app), app.game.today)
    expect app.mode is :ended
    if app.game.ending() is some(:met(port)) {
      expect screen.contains("on the quay at {port.title}! You meet on day {today}.")
      wins.add(port.title)
      wins.add("day {today}")
    } else {
      expect screen.contains("You never meet.") and today == last_day
    }
  }

  expect ["Gannet", "Haven", "day 6", "day 17"].all(win => wins.has(win))
}

test "the replay shows both journeys, with the beliefs of the day" {
  screen = screen_of(deal_2, winning_keys + "\r")
  expect screen.contains("You, with ♦ ♣") and screen.contains("Robin, with")
  expect screen.lines().any(line => {
    line.contains("meet at Haven by day 10") and line.contains("meet at Gannet by day 13")
  })

  expect screen.contains("Your letters are crossing at sea.")
}

test "the replay plays by itself and stops at the end, and the arrows step through it" {
  var app = after_typing(deal_2, winning_keys + "\r").app, session = ui.Session.new(smallest_window)
  for _ in 0..20 {
    _ = render(edit session, edit app)
    session.advance(time_per_replayed_day)
  }

  expect app.mode == :replay(app.game.today - 1, false)
  expect render(edit session, edit app).text().contains("You meet on day")
  expect screen_of(deal_2, "{winning_keys}\r{left}{right}{right}").contains("Day 3/17")
}

test "the replay's line about unread letters fits, when they lie at eight ports" {
  letters_keys = "1\r\rk\r 3f\r 1\r\re\r 3i\r 1\r\rl\r 2\r\rc\r 2\r\rh\r"
  screen = screen_of(deal_2, "pa\rd\r {letters_keys}{" ".repeat(8)}\r{right.repeat(13)}")
  expect screen.contains("8 letters lie unread at 8 ports.")
}

test "s starts the same deal again" {
  expect after_typing(deal_2, winning_keys + each("s", "\rs")).app == deal_2
}

test "the rules fit on the smallest screen" {
  expect screen_of(deal_2, "?").contains("last wanted mail.")
    and screen_of(deal_2, "?\r").contains("@Alder")
}

test "the rules explain forwarding, p and ✉" {
  rules = screen_of(deal_2, "?")
  expect ["leaves an address", "press p", "✉ is your letter"].all(part => rules.contains(part))
}

test "the rules mention where Robin can go, and that the news can be old" {
  expect screen_of(deal_2, "?")
    .contains("where Robin can go (press r), but Robin may have sailed or written since.")
}

test "q asks first while a game is under way" {
  (keys, quits) =
    each(("q", true), (" q", false), (" qy", true), (" qny", false), (winning_keys + "q", true))
  expect after_typing(deal_2, keys).has_quit == quits
}

test "q asks first on day 1 too, once you've mailed a letter" {
  expect screen_of(deal_2, "1h\r\r\rq").contains("Give up on Robin?")
}

// Each is a whole move, a part of one, or a key that only looks.
const steps: List<Text> = [
  "1\r\r\r", "2g\r\r\r", "3\r", "d\r", "j\r", " ", "\r", "1", "h", "r", "?", "p", "pg\r",
]

type Step = Size where it < steps.size
type Steps = List<Step> where it.size <= 8

test "q quits unasked just when there's no play to lose" (seed: u32, chosen: Steps) {
  keys = chosen.map(step => steps[step]).join("")
  Outcome { app, has_quit, .. } = after_typing(App.new(seed), keys + "q")
  is_over = app.game.ending() is not none and app.mode is not :reading(_)
  expect has_quit == (app.game == Game.new(seed) or is_over)
}

test "any keys can be pressed, and every screen fits" (seed: u32, choices: [u8; 120]) {
  var app = App.new(seed), session = ui.Session.new(smallest_window)
  _ = render(edit session, edit app)
  for choice in choices {
    events =
      session.active_events().filter(event => event is not :key(:char('q' | 'n' | 'A'..='Z'), _))

    // Half of the keys are Enter or Space, or else few games would get to their end.
    if choice % 2 == 0 {
      session.send_keys(if choice % 4 == 0 { "\r" } else { " " })
    } else {
      session.send_event(events[choice / 2 % events.size])
    }

    _ = render(edit session, edit app)
  }
}

test "two deals look alike until news comes, if only Robin's tickets differ" {
  (you, robin) = luck.deal(2)
  twin = List.filled_by(2000, index => index).first_where(seed => {
    (other_you, other_robin) = luck.deal(u32(seed))
    other_you == you and other_robin.tickets != robin.tickets
  }) else panic("no deal is like it")

  keys = each("", " ", "  ", "  r", "  ?", " g", "1h\r\r", "1h\r\r\r  ")
  expect screen_of(App.new(u32(twin)), keys) == screen_of(deal_2, keys)
}

test "with Caps Lock on, R opens and closes the letters, and P chooses an address" {
  expect after_typing(deal_2, " R").app.mode is :postbag
  expect screen_of(deal_2, " P").contains("Hold my mail here at ‹Alder›")
  expect after_typing(deal_2, each(" RR", " P{escape}")) == after_typing(deal_2, " ")
}

test "with Caps Lock on, Q asks, N keeps playing and Y quits" {
  expect screen_of(deal_2, " Q").contains("Give up on Robin?")
  expect after_typing(deal_2, " QN") == after_typing(deal_2, " ")
  expect after_typing(deal_2, " QNQY").has_quit
}

test "with Caps Lock on, S starts the same deal again, and N a new one" {
  ending = winning_keys + each("", "\r")
  expect after_typing(deal_2, ending + "S").app == deal_2
  fresh = after_typing(deal_2, ending + "N").app
  expect fresh == App.new(fresh.game.seed) and fresh.game.seed != 2
}

test "on every screen, every letter does the same in either case" {
  // These lead to each mode, to the sea, to a form's last blank and to the question about quitting.
  keys = each(
    "",
    " ",
    "?",
    until_first_letter,
    "1",
    "p",
    "r",
    "h\r",
    "1\r\r",
    " q",
    winning_keys,
    winning_keys + "\r",
  )
  for letter in "abcdefghijklmnopqrstuvwxyz".chars {
    // With these fakes, any new deal is the same one each time.
    upper = with Random = clock.FakeRandom.new() {
      after_typing(deal_2, "{keys}{letter.upper_ascii()}")
    }

    lower = with Random = clock.FakeRandom.new() { after_typing(deal_2, "{keys}{letter}") }
    expect upper == lower
  }
}

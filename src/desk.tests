// Opening letters and listing them, by their keys, and the room that they take.
import ./app { App, with_game }
import ./game { Game, with_you }
import ./letters { Card, Letter, Meeting }
import ./samples { direct, letter_by }
import ./traveler { Draft }
import ./typing { Outcome, after_typing, deal_2, played, screen_of, until_first_letter }

test "a letter opens when it's collected, and no day passes until it's put away" {
  Outcome { app, screen, .. } = after_typing(deal_2, until_first_letter + "    ")
  expect screen.contains("could you be at Gannet by day 13? Answer me at Marram.")
  expect screen.contains("Your tickets don't reach it.") and app.game.today <= 6
}

// You're kept away until several of Robin's letters are waiting at home, and are then put there.
fn before_several_letters() -> App {
  dealt = Game.new(6)
  away = if dealt.you.port() == :marram { Port.lorne } else { Port.marram }
  var game = with_you(dealt, Traveler.new(:you, away, dealt.you.sweethearts_home, []))
  while game.today < 15 { game.end_day(none) }
  with_game(App.new(dealt.seed), with_you(game, dealt.you))
}

test "letters that are collected together each open in turn" {
  var app = after_typing(before_several_letters(), " ").app
  collected = app.game.you.news()
  expect collected.size >= 2
  for letter in collected {
    screen = screen_of(app)
    expect screen.contains("written at {letter.from.title} on day {letter.written}")
    expect screen.contains("be at {letter.meeting.port.title} by day {letter.meeting.day}")
    app = after_typing(app, "\r").app
  }

  expect app.mode == :sailing and app.course is none
}

test "a letter that's been read is listed under the chart, and in the postbag" {
  screen = screen_of(deal_2, until_first_letter + each("\r", "\rr"))
  expect screen.contains("♥ Day 1  Robin  Ask: Gannet by day 13       Marram → Alder")
}

test "the newest letter is listed first, and only its plan has the heart" {
  keys = "1h\r\r\r" + until_first_letter + "\r2d\r\r\r"
  screen = screen_of(deal_2, keys + each("", "r"))
  [newest, yours, robins] =
    screen.lines().filter(line => line.contains(" → ")) else panic("{screen}")
  expect newest.contains("♥ Day") and newest.contains("Ask: Dunlin")
  expect yours.contains("  Day 1  You    Promise: Haven") and robins.contains("  Day 1  Robin  Ask")
}

test "the list has room for every letter, an address for every ticket, and every port" {
  var you = Traveler.new(:you, :marram, :alder, [:amber, :jade, :jade, :coral])
  for index, card in [Card.ask, :cancel, :ask, :cancel, :promise, :promise, :promise] {
    meeting = Meeting { port: :kestrel, day: 17 }
    _ = you.write(Draft { card, meeting, to: :kestrel }, index + 1)
  }

  for day in 1..=7 {
    letter = letter_by(:partner, day, :promise, :haven, 17)
    you.receive(direct([Letter { ..letter, reach: Port.all }]))
  }

  for index, port in [Port.kestrel, :jasper, :gannet, :fulmar] {
    you.board(port, 8 + 2 * index, 0)
    you.land_if_due(10 + 2 * index)
  }

  screen = screen_of(with_game(deal_2, with_you(deal_2.game, you)), "r")
  expect screen.count(" → ") == 14 and screen.contains("Fulmar.")
  expect screen.contains("On day 7, Robin could reach Alder, Brine, Corra, Dunlin, Elver, Fulmar,")
  expect screen.contains("Gannet, Haven, Isola, Jasper, Kestrel, Lorne and Marram.")
}

// Counts the rows between the bottom edge of your hand and the list of keys.
fn desk_rows(screen: Str) -> Int {
  rows = screen.lines()
  hand = rows.find_where(row => row.contains("╯╰")) else panic("{screen}")
  rows.size - hand - 2
}

test "the desk has six rows, and takes one from the chart only when it needs to" {
  keys = each("", "p", until_first_letter, until_first_letter + "\r3")
  expect desk_rows(screen_of(deal_2, keys)) == 6
  expect desk_rows(screen_of(deal_2, "1")) == 7
  sent_on = screen_of(played(2, [(1, "h\r"), (3, "\r")], 8))
  expect sent_on.contains("Sent on by") and desk_rows(sent_on) == 7
}

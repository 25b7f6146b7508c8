// Whole games in which mail is sent on, played by their keys.
import ./app { App }
import ./typing { after_reading, finished, played, replay_of, right, screen_of }

// Returns each of the replay's lines that has these words, with its day.
fn told(ended: App, phrase: Str) -> List<Text> {
  var found = List<Text>()
  for day in 1..=ended.game.today {
    screen = replay_of(ended, day)
    for line in screen.lines() {
      if line.contains(phrase) { found.push("{day}: {line.trim()}") }
    }
  }

  found
}

test "a letter follows you" {
  moves: [(Int, Str); 2] = [(1, "1h\r\rm\r\r"), (3, "\r")]
  expect played(2, moves, 7).game.you.received.is_empty()
  opened = screen_of(played(2, moves, 8))
  expect opened.contains("Ask, written at Marram on day 1")
  expect opened.contains("Sent on by Alder and Dunlin.")
  expect opened.contains("Old news") and opened.contains("The plan is Haven by day 10.")

  ended = finished(2, moves)
  expect screen_of(ended).contains("at Haven! You meet on day 9.")
  expect told(ended, " sends ") == [
    "4: Alder sends Robin's letter of day 1 on to Dunlin.",
    "7: Dunlin sends Robin's letter of day 1 on to Haven.",
  ]
}

test "mail that's held stays where it landed" {
  moves: [(Int, Str); 2] = [(1, "1h\r\rm\rpa\r\r"), (3, "\r")]
  ended = finished(2, moves)
  expect ended.game.you.received.is_empty() and screen_of(ended).contains("You meet on day 9.")
  for day in 4..9 {
    expect screen_of(played(2, moves, day), "r").contains("Your addresses: Dunlin to Haven.")
  }

  for day in 1..=9 {
    expect replay_of(ended, day).contains("Has mail held at Alder") == (day == 1)
    expect replay_of(ended, day).contains("1 letter lies unread at Alder.") == (day >= 4)
  }
}

test "the first letter can come last, and is no newer for it" {
  moves: [(Int, Str); 3] = [(1, "1g\r\ra\rk\r"), (4, "j\r"), (5, "g\r")]
  seventh = played(21, moves, 7)
  expect screen_of(seventh).contains("Cancel, written at Alder on day 4")
  expect screen_of(seventh, "\r").contains("Ask, written at Alder on day 5")
  expect played(21, moves, 8).game.you.received.size == 2

  opened = screen_of(played(21, moves, 9))
  expect opened.contains("Ask, written at Alder on day 1") and opened.contains("be at Haven")
  expect opened.contains("Sent on by Marram, Kestrel and Jasper.")
  expect opened.contains("The plan is Fulmar by day 15.")
  expect replay_of(finished(21, moves), 6).contains("Jasper sends Robin's letter of day 1 on")
}

test "mail can be sent ahead, and waits there" {
  moves: [(Int, Str); 3] = [(1, "1g\r\ra\rpg\rk\r"), (4, "j\r"), (5, "g\r")]
  expect played(21, moves, 6).game.you.received.is_empty()
  seventh = played(21, moves, 7)
  list = screen_of(seventh, "\r\r\rr")
  expect seventh.game.you.received.size == 3 and list.contains("The plan is Fulmar by day 15.")
  expect list.contains("Your addresses: Marram to Gannet, Kestrel to Jasper, Jasper to Gannet.")

  ended = finished(21, moves)
  expect replay_of(ended, 1).contains("Leaves an address: Marram to Gannet")
  expect told(ended, " sends ") == ["4: Marram sends Robin's letter of day 1 on to Gannet."]
  expect not replay_of(ended, 5).contains("unread")
  expect replay_of(ended, 6).contains("unread at Gannet.")
  expect replay_of(ended, 7).contains("Reads the letters of days 1, 4 and 5")
}

test "an address that's chosen late is listed, and is in that day's replay" {
  moves: [(Int, Str); 1] = [(8, "pg\rd\r")]
  list = screen_of(after_reading(played(2, moves, 9)), "r")
  expect list.contains("Your addresses: Alder to Gannet.")
  expect replay_of(finished(2, moves), 8).contains("Leaves an address: Alder to Gannet")
}

test "a letter follows Robin" {
  moves: [(Int, Str); 2] = [(1, "1h\r{right.repeat(4)}\rb\rk\r"), (3, "h\r")]
  ended = finished(14, moves)
  expect screen_of(ended).contains("at Haven! You meet on day 13.")
  eleventh = replay_of(ended, 11)
  expect eleventh.contains("Reads day 1's Promise: Haven by 14")
  expect eleventh.contains("││At Gannet")
  expect told(ended, " sends your ") == [
    "5: Brine sends your letter of day 1 on to Alder.",
    "7: Alder sends your letter of day 1 on to Dunlin.",
    "8: Dunlin sends your letter of day 1 on to Gannet.",
  ]

  // Until then, the chart has nothing to show once the letter's first trip is over.
  for day in 5..13 { expect not screen_of(played(14, moves, day)).contains("✉") }
}

test "an address lapses in time for a letter that lands when you do" {
  moves: [(Int, Str); 2] = [(1, "b\r"), (3, "a\r")]
  fourth = played(39, moves, 4)
  expect screen_of(fourth).contains("A letter from Robin! Ask")
    and screen_of(fourth).contains("@Alder")
  expect not screen_of(fourth).contains("Sent on")
  expect screen_of(fourth, "\rr").contains("Your addresses: Brine to Alder.")
  expect told(finished(39, moves), " sends ") == []
}

test "a letter can go in a circle, until the game ends" {
  moves: [(Int, Str); 2] = [(1, "d\r"), (3, "pa\rh\r")]
  ended = finished(2, moves)
  expect ended.game.ending() == :missed
  expect ended.game.you.letters().all(letter => letter.written != 1)
  expect replay_of(ended, 17).contains("unread at Dunlin")

  first_ask = told(ended, " sends ").filter(line => line.contains(" 1 ") or line.contains(" 1,"))
  expect first_ask.map(line => line.cut_text(" sends ").0).join(", ")
    == "4: Alder, 7: Dunlin, 8: Alder, 11: Dunlin, 12: Alder, 13: Dunlin, 14: Alder"
}

test "a letter that's mailed to the port that you're in doesn't cross Robin's" {
  (to, crosses) = each(("a", false), ("m", true))
  first_day = replay_of(finished(2, [(1, "1h\r\r{to}\r ")]), 1)
  expect first_day.contains("Mails Promise: Haven by 10")
  expect first_day.contains("Your letters are crossing at sea.") == crosses
}

// Whole games, played by their keys, that check which letters are opened before the ending.
import ./app { App }
import ./game { story_of }
import ./letters { Day }
import ./players { Player, play_day }
import ./typing { after_typing, left, played, screen_of }

test "a letter of the last morning is opened before the game is lost" {
  app = played(521, [], 17)
  expect screen_of(app).contains("Day 17/17")
  expect screen_of(app).contains("Promise, written at Corra on day 12")
  expect screen_of(app).contains("I will be at Gannet by day 17.")
  expect not screen_of(app).contains("You never meet.")
  expect screen_of(app, "\r").contains("You never meet.")
}

fn before_meeting() -> App {
  promise_dunlin = "1d\r{left.repeat(3)}\ra\r\r"
  played(141, [(1, "1g\r\ra\r\r"), (3, "\r"), (6, promise_dunlin)], 17)
}

test "the letters of the morning that you meet are opened in turn, and then you meet" {
  app = before_meeting()
  expect app.game.you.sent.map(letter => letter.meeting.day) == [10, 12]
  for index, written in [1, 5] {
    screen = screen_of(app, "\r".repeat(index))
    expect screen.contains("A letter from Robin! Ask") and screen.contains(" on day {written} ─")
    expect screen.contains("Day 11/17") and not screen.contains("You meet")
  }

  expect screen_of(app, "\r\r").contains("at Dunlin! You meet on day 11.")
}

test "q still asks first while a letter of the last morning is open" {
  expect screen_of(each(played(521, [], 17), before_meeting()), "q").contains("Give up on Robin?")
}

// Plays a deal, and puts away each letter that the screen shows. Returns the day and the screen of
// each.
fn letters_opened(edit app: App, player: Player) -> List<(Day, Text)> {
  var opened = List<(Day, Text)>()
  while app.game.ending() is none {
    play_day(edit app, player)
    var screen = screen_of(app)
    while screen.contains("A letter from Robin!") {
      opened.push((app.game.today, screen))
      app = after_typing(app, "\r").app
      screen = screen_of(app)
    }

    expect screen.contains("The end of deal") == (app.game.ending() is not none)
  }

  opened
}

test "the letters that the replay has you read on a day are those that were opened that day" {
  set_time_limit(120s)
  var endings_with_letters = Set<Bool>()
  for seed in 0..60 {
    for player in Player.all {
      var app = App.new(u32(seed))
      opened = letters_opened(edit app, player)
      for page in story_of(app.game) {
        expect page.you.news().size == opened.count(((day, _)) => day <= page.day)
      }

      for index, letter in app.game.you.news() {
        expect opened[index].1.contains("at {letter.from.title} on day {letter.written} ─")
      }

      if opened.last()?.0 == app.game.today {
        endings_with_letters.add(app.game.ending() == :missed)
      }
    }
  }

  // Some games are won on a morning with letters, and some are lost.
  expect endings_with_letters.size == 2
}

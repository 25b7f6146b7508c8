// A Session runs the view with no terminal.
import clock
import ./app { with_game }
import ./game { Game, with_you }
import ./luck
import ./partner
import ./samples { direct, letter_by }
import ./traveler { Draft, Traveler }

fn render(edit session: ui.Session, edit app: App) -> Text {
  session.render((edit provider) => with ui.View = edit provider { show(edit app) }).text()
}

// Returns the state and the screen after these keys are typed.
fn after_typing(seed: u32, keys: Str) -> (App, Text) {
  var app = App.new(seed), session = ui.Session.new((80, 24))
  session.send_keys(keys, uses_alt: false)
  screen = render(edit session, edit app)
  (app, screen)
}

// In this deal you start at Alder with a Coral ticket and two Jade, and Robin is at Marram.
const deal = 2

fn screen_after(keys: Str) -> Text { after_typing(deal, keys).1 }

test "the first screen shows where you are, and your hand" {
  screen = screen_after("")
  expect ["Day 1/17", "@Alder", "Marram?", "│♦ Coral││♣ Jade││♣ Jade│", "Promise ×3"].all(
    part => screen.contains(part)
  )
}

test "a port's letter plots a course, and Enter sails one leg of it" {
  expect screen_after(each("f", "F"))
    .contains("You can be at Fulmar on day 5, by ♦ Corra, ♣ Fulmar.")
  expect screen_after("f\r").contains("At sea until day 3, for Corra")
  expect after_typing(deal, "f\r \r").0.game.you.tickets == [:jade]
}

test "a trip that's refused takes no time, and the next key clears the message" {
  expect screen_after("m\r").contains("You have no ticket")
    and screen_after("m\r").contains("Day 1/")
  expect not screen_after("m\rf").contains("You have no ticket")
}

test "a window that's too small says so, and doesn't play" {
  var app = App.new(deal), session = ui.Session.new(each((79, 24), (80, 23)))
  session.send_keys(" ")
  expect render(edit session, edit app).contains("at least 80 columns") and app.game.today == 1
}

// Robin's first letter lands at Alder within this many days.
const until_first_letter = "      "

test "a letter opens when it's collected, and no day passes until it's put away" {
  (app, screen) = after_typing(deal, until_first_letter + "    ")
  expect screen.contains("could you be at Gannet by day 13? Answer me at Marram.")
  expect screen.contains("Your tickets don't reach it.") and app.game.today <= 6
}

test "a letter that's been read is listed under the chart, and in the postbag" {
  screen = screen_after(until_first_letter + each("\r", "\rr"))
  expect screen.contains("♥ Day 1  Robin  Ask: Gannet by day 13       Marram → Alder")
}

// You're kept away until several of Robin's letters are waiting at home, and are then put there.
fn before_several_letters() -> App {
  dealt = Game.new(6)
  away = if dealt.you.port() == :marram { Port.lorne } else { Port.marram }
  var game = with_you(dealt, Traveler.new(:you, away, dealt.you.sweethearts_home, []))
  while game.today < 15 { game.end_day(none) }
  with_game(App.new(dealt.seed), with_you(game, dealt.you))
}

fn type_keys(edit app: App, keys: Str) -> Text {
  var session = ui.Session.new((80, 24))
  session.send_keys(keys, uses_alt: false)
  render(edit session, edit app)
}

test "letters that are collected together each open in turn" {
  var app = before_several_letters()
  var screen = type_keys(edit app, " ")
  collected = app.game.you.news()
  expect collected.size >= 2
  for letter in collected {
    expect screen.contains("written at {letter.from.title} on day {letter.written}")
    expect screen.contains("be at {letter.meeting.port.title} by day {letter.meeting.day}")
    screen = type_keys(edit app, "\r")
  }

  expect app.mode == :sailing and app.course is none
}

test "the newest letter is listed first, and only its plan has the heart" {
  keys = "1h\r\r\r" + until_first_letter + "\r2d\r\r\r"
  screen = screen_after(keys + each("", "r"))
  [newest, yours, robins] =
    screen.lines().filter(line => line.contains(" → ")) else panic("{screen}")
  expect newest.contains("♥ Day") and newest.contains("Ask: Dunlin")
  expect yours.contains("  Day 1  You    Promise: Haven") and robins.contains("  Day 1  Robin  Ask")
}

test "the list of letters gives your addresses" {
  expect screen_after("hr").contains("You have no forwarding addresses.")
  expect screen_after("h\rr").contains("Your addresses: Alder to Dunlin.")
  expect screen_after("h\r \rr").contains("Your addresses: Alder to Dunlin, Dunlin to Haven.")
}

test "the list has room for every letter, an address for every ticket, and every port" {
  var you = Traveler.new(:you, :marram, :alder, [:amber, :jade, :jade, :coral])
  for index, card in [Card.ask, :cancel, :ask, :cancel, :promise, :promise, :promise] {
    meeting = letters.Meeting { port: :kestrel, day: 17 }
    _ = you.write(Draft { card, meeting, to: :kestrel }, index + 1)
  }

  for day in 1..=7 {
    letter = letter_by(:partner, day, :promise, :haven, 17)
    you.receive(direct([letters.Letter { ..letter, reach: Port.all }]))
  }

  for index, port in [Port.kestrel, :jasper, :gannet, :fulmar] {
    you.board(port, 8 + 2 * index, 0)
    you.land_if_due(10 + 2 * index)
  }

  var app = with_game(App.new(deal), with_you(Game.new(deal), you))
  screen = type_keys(edit app, "r")
  expect screen.count(" → ") == 14 and screen.contains("Fulmar.") and not screen.contains("…")
  expect screen.contains("On day 7, Robin could reach Alder, Brine, Corra, Dunlin, Elver, Fulmar,")
  expect screen.contains("Gannet, Haven, Isola, Jasper, Kestrel, Lorne and Marram.")
}

test "the chart's marks follow your letters" {
  expect screen_after(until_first_letter + "\r").contains("Gannet♥")
  expect screen_after(until_first_letter + "\r2d\r\r\r").contains("Dunlin♥")
  expect not screen_after(until_first_letter + "\r3\r").contains("♥")
}

test "a letter isn't seen by someone who has left its port, and no address" {
  expect after_typing(deal, "pa\rd\r" + until_first_letter).0.game.you.received.is_empty()
}

const left = "\x1b[D"
const right = "\x1b[C"
const escape = "\x1b"

fn sent_after(keys: Str) -> List<letters.Letter> { after_typing(deal, keys).0.game.you.sent }

test "a letter says what was filled in" {
  [letter] = sent_after("1h\r{right}{right}{left}\rk{right}\r") else panic("there isn't one letter")
  expect letter.card is :promise and letter.meeting == letters.Meeting { port: :haven, day: 11 }
  expect letter.from == :alder and letter.to == :lorne
}

test "a meeting's day stays between tomorrow and the last day" {
  expect sent_after("2\r{left.repeat(30)}\r\r")[0].meeting.day == 2
  expect sent_after("2\r{right.repeat(30)}\r\r")[0].meeting.day == 17
}

test "a letter that's discarded costs nothing" {
  expect after_typing(deal, "1h\r\r" + escape).0 == App.new(deal)
}

test "a course outlasts the list of letters, the rules and a discarded letter" {
  look = each("rr", "r{escape}", "?\r", "?{escape}", "1g\r{escape}")
  expect after_typing(deal, "h{look}") == after_typing(deal, "h")
  expect screen_after("h{look}\r").contains("At sea until day 3, for Dunlin")
}

test "a course is cleared by Escape, and by collecting or mailing a letter" {
  keys = each(escape, until_first_letter + "\r", "2\r\r\r", "1m\r\r\r")
  expect screen_after("h{keys}").contains("Press a port's first letter to plot a course")
}

test "a promise that you can keep replaces your course" {
  expect after_typing(deal, "h1f\r\r\r").0.course == :fulmar
}

test "in port, you see where your mail will go if you sail" {
  expect screen_after(each("", "a", "m")).contains("Your mail will go to your next port.")
  expect screen_after("h").contains("You're at Alder. Your mail will go to Dunlin.")
  expect screen_after("hpg\r").contains("Your mail will go to Gannet.")
  expect screen_after("hpa\r").contains("Your mail will be held here.")
  expect not screen_after("h\r").contains("Your mail")
}

test "that fits beside the news of a ticket, at the port with the longest name" {
  var game = with_you(Game.new(deal), Traveler.new(:you, :kestrel, :marram, []))
  while game.today < luck.payday { game.end_day(none) }
  var app = with_game(App.new(deal), game)
  expect type_keys(edit app, "")
    .contains("You draw a new ticket. Your mail will go to your next port.")
}

test "p starts on where your mail would go, and a letter or an arrow picks any port" {
  expect screen_after("p").contains("Hold my mail here at ‹Alder›")
  expect screen_after("hp").contains("Send my mail on to ‹Dunlin›")
  expect screen_after("hp{right}{right}{left}").contains("Send my mail on to ‹Elver›")
  expect screen_after(each("hpm", "p{left}", "hpm\rp")).contains("Send my mail on to ‹Marram›")
}

test "choosing an address costs nothing, and keeps the course" {
  app = after_typing(deal, "hpm\r").0
  expect app.game == Game.new(deal) and app.course == :haven
}

test "a choice of address lasts until you sail, and is for that sailing only" {
  meanwhile = each("", " ", "m\r", "f{escape}", "2\r\r\r", "pg{escape}", until_first_letter + "\r")
  expect screen_after("pm\r{meanwhile}h\rr").contains("Your addresses: Alder to Marram.")
  expect screen_after("pm\rh\r \rr").contains("Your addresses: Alder to Marram, Dunlin to Haven.")
}

test "holding your mail leaves no address" {
  expect screen_after("hpa\r\rr").contains("You have no forwarding addresses.")
}

test "Escape discards a choice of address, and p is refused at sea" {
  keys = "hr{escape}?{escape}1{escape}pg{escape}"
  expect after_typing(deal, keys) == after_typing(deal, "h")
  expect screen_after(keys).contains("Your mail will go to Dunlin.")
  at_sea = screen_after("{keys}\rp")
  expect at_sea.contains("Day 2/17") and at_sea.contains("That will have to wait until you land.")
}

test "a cancel names the plan that stands, and needs one" {
  expect screen_after("3").contains("There's no meeting to call off.")
  expect screen_after(until_first_letter + "\r3\r").contains("Gannet by day 13 is off.")
}

test "no key makes a cancel name another meeting" {
  move = each("", "\x1b[A", "\x1b[B")
  change = each("h", left, right)
  [cancel] = sent_after("{until_first_letter}\r3{move}{change}\r") else panic("it wasn't mailed")
  expect cancel.meeting == letters.Meeting { port: :gannet, day: 13 }
}

test "a card is refused at sea, and after the day's letter" {
  expect screen_after("d\r1").contains("wait until you land")
  expect screen_after("1\r\r\r2").contains("only one letter a day")
}

// You promise Haven, sail there by Dunlin, put away the letter that follows you, and wait until
// Robin comes.
const winning_keys = "1h\r\r\r\r \r    \r" + " ".repeat(10)

test "the game ends with the meeting, and Space can't skip past that" {
  expect screen_after(winning_keys).contains("There's Robin, on the quay at Haven!")
}

test "the ending comes up on the morning that you meet, and names the port and the day" {
  var wins = Set<Text>()
  for seed in 0..90 {
    var app = App.new(u32(seed))
    while app.game.ending() is none {
      expect app.mode is not :ended
      if partner.next_letter(app.game.you, app.game.today) is some(draft) { app.mail(draft) }
      app.end_day(partner.next_port(app.game.you, app.game.today), none)
    }

    while app.mode is :reading(_) { _ = type_keys(edit app, "\r") }
    (screen, today) = (type_keys(edit app, ""), app.game.today)
    expect app.mode is :ended
    if app.game.ending() is some(:met(port)) {
      expect screen.contains("on the quay at {port.title}! You meet on day {today}.")
      wins.add(port.title)
      wins.add("day {today}")
    } else {
      expect screen.contains("You never meet.") and today == letters.last_day
    }
  }

  expect ["Gannet", "Haven", "day 6", "day 17"].all(win => wins.has(win))
}

test "the replay shows both journeys, with the beliefs of the day" {
  screen = screen_after(winning_keys + "\r")
  expect screen.contains("You, with ♦ ♣") and screen.contains("Robin, with")
  expect screen.lines().any(line => {
    line.contains("meet at Haven by day 10") and line.contains("meet at Gannet by day 13")
  })

  expect screen.contains("Your letters are crossing at sea.")
}

test "the replay plays by itself and stops at the end, and the arrows step through it" {
  var app = after_typing(deal, winning_keys + "\r").0, session = ui.Session.new((80, 24))
  for _ in 0..20 {
    _ = render(edit session, edit app)
    session.advance(time_per_replayed_day)
  }

  expect app.mode == :replay(app.game.today - 1, false)
  expect render(edit session, edit app).contains("You meet on day")
  expect screen_after("{winning_keys}\r{left}{right}{right}").contains("Day 3/17")
}

test "the replay's line about unread letters fits, when they lie at eight ports" {
  letters_keys = "1\r\rk\r 3f\r 1\r\re\r 3i\r 1\r\rl\r 2\r\rc\r 2\r\rh\r"
  screen = screen_after("pa\rd\r {letters_keys}{" ".repeat(8)}\r{right.repeat(13)}")
  expect screen.contains("8 letters lie unread at 8 ports.") and not screen.contains("…")
}

test "s starts the same deal again" {
  expect after_typing(deal, winning_keys + each("s", "\rs")).0 == App.new(deal)
}

test "the rules fit on the smallest screen" {
  expect screen_after("?").contains("last wanted mail.") and screen_after("?\r").contains("@Alder")
}

test "the rules explain forwarding, p and ✉" {
  rules = screen_after("?")
  expect ["leaves an address", "press p", "✉ is your letter"].all(part => rules.contains(part))
  expect not rules.contains("…")
}

test "the rules mention where Robin can go, and that the news can be old" {
  expect screen_after("?")
    .contains("where Robin can go (press r), but Robin may have sailed or written since.")
}

test "q asks first while a game is under way" {
  (keys, quits) =
    each(("q", true), (" q", false), (" qy", true), (" qny", false), (winning_keys + "q", true))
  var app = App.new(deal), session = ui.Session.new((80, 24))
  session.send_keys(keys)
  _ = render(edit session, edit app)
  expect session.has_quit() == quits
}

test "q asks first on day 1 too, once you've mailed a letter" {
  expect screen_after("1h\r\r\rq").contains("Give up on Robin?")
}

// Each is a whole move, a part of one, or a key that only looks.
const steps: List<Text> = [
  "1\r\r\r", "2g\r\r\r", "3\r", "d\r", "j\r", " ", "\r", "1", "h", "r", "?", "p", "pg\r",
]

type Step = Size where it < steps.size
type Steps = List<Step> where it.size <= 8

test "q quits unasked just when there's no play to lose" (seed: u32, chosen: Steps) {
  keys = chosen.map(step => steps[step]).join("")
  var app = App.new(seed), session = ui.Session.new((80, 24))
  session.send_keys(keys + "q", uses_alt: false)
  _ = render(edit session, edit app)
  is_over = app.game.ending() is not none and app.mode is not :reading(_)
  expect session.has_quit() == (app.game == Game.new(seed) or is_over)
}

test "any keys can be pressed, and every screen fits" (seed: u32, choices: [u8; 120]) {
  var app = App.new(seed), session = ui.Session.new((80, 24))
  _ = render(edit session, edit app)
  for choice in choices {
    events =
      session.active_events().filter(event => event is not :key(:char('q' | 'n' | 'A'..='Z'), _))

    // Half of the keys are Enter or Space, or else few games would get to their end.
    if choice % 2 == 0 {
      session.send_keys(if choice % 4 == 0 { "\r" } else { " " })
    } else {
      session.send_event(events[choice / 2 % events.size])
    }

    expect not render(edit session, edit app).contains("…")
  }
}

test "two deals look alike until news comes, if only Robin's tickets differ" {
  (you, robin) = luck.deal(deal)
  twin = List.filled_by(2000, index => index).first_where(seed => {
    (other_you, other_robin) = luck.deal(u32(seed))
    other_you == you and other_robin.tickets != robin.tickets
  }) else panic("no deal is like it")

  keys = each("", " ", "  ", "  r", "  ?", " g", "1h\r\r", "1h\r\r\r  ")
  expect after_typing(u32(twin), keys).1 == screen_after(keys)
}

test "with Caps Lock on, R opens and closes the letters, and P chooses an address" {
  expect after_typing(deal, " R").0.mode is :postbag
  expect screen_after(" P").contains("Hold my mail here at ‹Alder›")
  expect after_typing(deal, each(" RR", " P{escape}")) == after_typing(deal, " ")
}

test "with Caps Lock on, Q asks, N keeps playing and Y quits" {
  expect screen_after(" Q").contains("Give up on Robin?")
  expect after_typing(deal, " QN") == after_typing(deal, " ")
  var app = App.new(deal), session = ui.Session.new((80, 24))
  session.send_keys(" QNQY")
  _ = render(edit session, edit app)
  expect session.has_quit()
}

test "with Caps Lock on, S starts the same deal again, and N a new one" {
  ending = winning_keys + each("", "\r")
  expect after_typing(deal, ending + "S").0 == App.new(deal)
  fresh = after_typing(deal, ending + "N").0
  expect fresh == App.new(fresh.game.seed) and fresh.game.seed != deal
}

// Returns all that these keys lead to. Any new deal is the same one each time.
fn outcome_of(keys: Str) -> (App, Text, Bool) {
  var app = App.new(deal), session = ui.Session.new((80, 24))
  session.send_keys(keys, uses_alt: false)
  screen = with Random = clock.FakeRandom.new() { render(edit session, edit app) }
  (app, screen, session.has_quit())
}

test "on every screen, every letter does the same in either case" {
  // These lead to each mode, to the sea, to a form's address and to the question about quitting.
  keys = each(
    "",
    " ",
    "?",
    until_first_letter,
    "1",
    "p",
    "r",
    "h\r",
    "1\r\r",
    " q",
    winning_keys,
    winning_keys + "\r",
  )
  for letter in "abcdefghijklmnopqrstuvwxyz".chars {
    expect outcome_of("{keys}{letter.upper_ascii()}") == outcome_of("{keys}{letter}")
  }
}

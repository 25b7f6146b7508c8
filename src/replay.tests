// These go through the whole view, so that they also cover which pages the replay is given.
import random
import extra/tui { Run }
import ./app { App, with_game }
import ./chart { Port }
import ./game { Game, story_of, with_past }
import ./letters { Card, Meeting, last_day }
import ./partner
import ./post { Envelope, Trip }
import ./samples { letter_by }
import ./traveler { Draft, Traveler }
import ./typing { render, smallest_window }

// Plays a deal to its end, mostly as the partner would, but with some letters and trips at random.
fn finished_game(seed: u32) -> Game {
  var game = Game.new(seed), rng = random.new(seed)
  while game.ending() is none {
    port = Port.all[rng.below(Port.all.size)]
    meeting = Meeting { port, day: min(game.today + 1 + rng.below(8), last_day) }
    whim = Draft { card: Card.all[rng.below(3)], meeting, to: game.you.belief().reply_port }
    draft = if rng.below(4) == 0 { whim } else { partner.next_letter(game.you, game.today) }
    if draft is some(chosen) {
      game.mail(chosen) catch _ {}
    }

    sails_to = if rng.below(4) == 0 { port } else { partner.next_port(game.you, game.today) }
    game.end_day(sails_to) catch _ { game.end_day(none) }
  }

  game
}

fn replay_frame(game: Game, index: Size) -> Frame {
  var app = with_game(App.new(0), game), session = ui.Session.new(smallest_window)
  app.mode = :replay(index, false)
  render(edit session, edit app)
}

const deals = 20

test "a day is shown just the same if the game goes on quite differently" {
  var stayed_home = Game.new(2)
  while stayed_home.ending() is none { stayed_home.end_day(none) }
  expect stayed_home.today == last_day

  game = finished_game(u32(each(0..deals)))
  pages = story_of(game)
  for index in 0..pages.size - 1 {
    spliced = with_past(stayed_home, pages[..index + 1])
    expect replay_frame(game, index).runs() == replay_frame(spliced, index).runs()
  }
}

// Returns the text of one traveler's panel, which takes half of the screen's width.
fn panel_of(screen: Frame, who: Who) -> Text {
  text = screen.text()
  rows = text.lines().filter(row => row.starts_with("╭") or row.starts_with("│"))
  start = if who is :you { 0 } else { 40 }
  rows.map(row => row.char_list()[start..start + 40].map(char => "{char}").join("")).join("\n")
}

fn initial(port: Port) -> Str { port.title[..1] }

// The panel has to agree with what this traveler knew that evening, in its words and on its chart.
fn expect_beliefs(panel: Str, me: Traveler, day: Int) {
  (plan, reply_port) = (me.plan(), me.belief().reply_port)
  expect panel.contains(match plan {
    :unmade => "Believes: there's no plan yet"
    :called_off(off) => "Believes: {off.meeting.port.title} is off"
    :standing(past) if day > past.meeting.day => "Believes: overdue at {past.meeting.port.title}"
    :standing(next) => "Believes: meet at {next.meeting.port.title} by day {next.meeting.day} "
  })

  other = if me.who is :you { "Robin" } else { "you" }
  expect panel.contains("Expects mail to find {other} at {reply_port.title}")
  expect panel.count("?") == 1 and panel.replace("♥", "").contains("{initial(reply_port)}?")
  if plan is :standing(newest) {
    expect panel.count("♥") == 1 and panel.contains("{initial(newest.meeting.port)}♥")
  } else {
    expect not panel.contains("♥")
  }
}

fn expect_whereabouts(panel: Str, me: Traveler, day: Int) {
  expect panel.count("@") == 1
  expect match me.place {
    :ashore(port) => panel.contains("At {port.title}") and panel.contains("@{initial(port)}")
    :at_sea(voyage) => panel.contains(" for {voyage.lane.to.title}")
      and panel.contains("Sails from {voyage.lane.from.title}") == (voyage.left == day)
  }

  // These games have only the usual addresses.
  if me.place is :at_sea(voyage) and voyage.left == day {
    expect panel.contains("Leaves an address: {voyage.lane.from.title} to {voyage.lane.to.title}")
  } else {
    expect not panel.contains("address")
  }

  for line in chart.Line.all {
    expect panel.count(line.suit) == me.tickets.count(held => held == line)
  }
}

// The diary has a line for each letter read and mailed that day, and the chart has those at sea.
fn expect_letters(panel: Str, page: Page, who: Who, read_before: Int) {
  me = page.traveler(who)
  collected = me.news()[read_before..]
  if collected.size > 2 {
    expect panel.contains("Reads the letters of") and panel.contains(words.dates(collected))
  } else {
    expect panel.count("Reads ") == collected.size
    expect collected.all(
      letter => panel.contains("Reads day {letter.written}'s {letter.card.title}")
    )
  }

  mailed = me.sent.filter(letter => letter.written == page.day)
  expect panel.count("Mails ") == mailed.size
  expect mailed.all(
    letter => panel.contains("Mails {letter.card.title}: {letter.meeting.port.title}")
  )

  // A port or a ship can cover a letter, so the chart may show fewer.
  expect panel.count("✉") <= page.envelopes.count(envelope => {
    envelope.letter.writer == who and envelope.trip.left < page.day < envelope.trip.lands
  })
}

test "each half of the screen shows where its traveler was that day, and what they believed" {
  game = finished_game(u32(each(0..deals)))
  pages = story_of(game)
  for index, page in pages {
    screen = replay_frame(game, index)
    expect screen.text().contains("Day {index + 1}/17")
    for me in [page.you, page.partner] {
      expect_beliefs(panel_of(screen, me.who), me, page.day)
      expect_whereabouts(panel_of(screen, me.who), me, page.day)
      read_before = if index == 0 { 0 } else { pages[index - 1].traveler(me.who).received.size }
      expect_letters(panel_of(screen, me.who), page, me.who, read_before)
    }

    expect story.remarks(page).all(remark => screen.text().contains(remark))

    is_last = index == pages.size - 1
    is_won = game.ending() is some(:met(_))
    expect screen.text().contains("You meet on day {page.day}.") == (is_last and is_won)
    expect screen.text().contains("You never meet.") == (is_last and not is_won)
  }
}

// Counts the cells that are drawn in bold in this traveler's color, and are part of a lane.
fn wake_size(screen: Frame, who: Who) -> Int {
  ink = Style { color: sheet.traveler_color(who), bold: true }
  screen.runs()
    .flat_map(row => row.filter(run => run.style == ink))
    .sum(run => { run.text.char_list().count(char => char is '⠁'..='⣿') })
}

test "a chart has a wake from the day that its traveler first sails, and not before" {
  game = finished_game(u32(each(0..5)))
  pages = story_of(game)
  for index in 0..pages.size {
    screen = replay_frame(game, index)
    for who in Who.all {
      has_sailed = pages[..index + 1].any(page => page.traveler(who).place is :at_sea(_))
      expect (wake_size(screen, who) > 0) == has_sailed
    }
  }
}

test "those games have both endings, and every kind of belief" {
  games = List.filled_by(deals, seed => finished_game(u32(seed)))
  expect games.any(game => game.ending() == :missed) and games.any(game => game.ending() != :missed)
  who = each(Who.all)
  pages = games.flat_map(game => story_of(game))
  expect pages.any(page => page.traveler(who).plan() is :called_off(_))
  expect pages.any(page => page.traveler(who).plan() is :standing(plan) and plan.writer != who)
  expect pages.any(
    page => page.traveler(who).plan() is :standing(plan) and plan.meeting.day < page.day
  )
}

// Plays every card as soon as it can, each to a port of its own, to give the replay the most to
// say.
fn scattered_game(seed: u32) -> Game {
  var game = Game.new(seed), rng = random.new(seed), destinations = copy Port.all
  rng.shuffle(edit destinations)
  while game.ending() is none {
    meeting = Meeting { port: Port.all[rng.below(Port.all.size)], day: last_day }
    for card in Card.all.reversed() {
      game.mail(Draft { card, meeting, to: destinations[game.you.sent.size] }) catch _ {}
    }

    game.end_day(partner.next_port(game.you, game.today))
  }

  game
}

test "every day of the replay fits, however many letters go astray" {
  game = scattered_game(u32(each(0..deals)))
  for index in 0..game.today { _ = replay_frame(game, index) }
}

// Returns the replay's screen for a day with these envelopes in the post.
fn replay_frame_with(day: letters.Day, envelopes: [Envelope]) -> Frame {
  var game = Game.new(2)
  while game.ending() is none { game.end_day(none) }
  var past = copy story_of(game)[..day]
  past[day - 1].envelopes = copy envelopes
  replay_frame(with_past(game, past), day - 1)
}

fn sent_on(writer: Who, written: letters.Day, trip: Trip) -> Envelope {
  Envelope { letter: letter_by(writer, written, :ask, :haven, 17), sent_on_by: [trip.from], trip }
}

test "a letter that has been sent on is drawn on its present trip, on its writer's chart" {
  writer = each(Who.all)
  screen = replay_frame_with(6, [
    sent_on(writer, 1, Trip { from: :dunlin, to: :gannet, left: 5, lands: 7 }),
  ])
  expect panel_of(screen, writer).contains(" D ⠂⠂✉ ⠂ G")
  expect screen.text().count("✉") == 1
}

test "there's room to tell of all seven letters being sent on together" {
  trip = Trip { from: :kestrel, to: :marram, left: 16, lands: 17 }
  screen =
    replay_frame_with(16, List.filled_by(7, index => sent_on(:partner, 9 + index, trip))).text()
  expect screen.contains(
    "Kestrel sends Robin's mail of days 9, 10, 11, 12, 13, 14 and 15 on to Marram."
  )
}

test "there's room for a day when all eight addresses send a letter on, and another lies unread" {
  var envelopes: List<Envelope> = [
    sent_on(:you, 9, Trip { from: :lorne, to: :isola, left: 12, lands: 13 }),
  ]
  for writer in Who.all {
    for index, from in Port.all[..4] {
      envelopes.push(sent_on(writer, index + 1, Trip { from, to: :haven, left: 15, lands: 17 }))
    }
  }

  screen = replay_frame_with(15, envelopes).text()
  expect screen.count(" on to Haven.") == 8 and screen.contains("1 letter lies unread at Isola.")
  expect screen.count("Believes:") == 2
}

import ./chart { Port }
import ./game { Game, story_of }
import ./partner
import ./samples { direct, letter_by }
import ./traveler { AddressChoice, Draft }

// In this deal you're at Alder, and on day 1 Robin writes from Marram to ask for Gannet.
fn crossed_letters(first_address: AddressChoice = :next_port) -> List<Page> {
  var game = Game.new(2)
  game.mail(Draft { card: :promise, meeting: Meeting { port: :haven, day: 10 }, to: :marram })
  game.end_day(:dunlin, first_address)
  while game.ending() is none { game.end_day(partner.next_port(game.you, game.today)) }
  story_of(game)
}

test "a diary has no hindsight: Robin's belief changes on the day that your letter is read" {
  pages = crossed_letters()
  read_on = pages.find_where(page => not page.partner.received.is_empty()) else panic("it's unread")
  for index in 0..pages.size {
    lines = diary(pages, index, :partner)
    plan = if index < read_on { "Gannet by day 13" } else { "Haven by day 10" }
    expect lines.has("Believes: meet at {plan}")
    expect lines.has("Reads day 1's Promise: Haven by 10") == (index == read_on)
    expect lines.has("Mails Ask: Gannet by 13 → Alder") == (index == 0)
  }
}

test "the remarks tell what neither could see" {
  pages = crossed_letters()
  expect remarks(pages[0]) == [
    "You're counting on Haven, but Robin is counting on Gannet.",
    "Your letters are crossing at sea.",
  ]
  expect remarks(pages[pages.size - 1]) == ["You agree on Haven by day 10."]
}

test "an unread letter is said to lie where it really does" {
  (choice, port) =
    each((AddressChoice.hold, Port.alder), (AddressChoice.send_to(:corra), Port.corra))
  pages = crossed_letters(choice)
  expect remarks(pages[pages.size - 1])
    == ["You agree on Haven by day 10.", "1 letter lies unread at {port.title}."]
}

fn waiting_at(who: Who, port: Port) -> Traveler { Traveler.new(who, port, :gannet, [:jade]) }

fn remarks_on(you: Traveler, robin: Traveler) -> List<Text> {
  remarks(Page { day: 2, you, partner: robin, envelopes: [] })
}

test "the remarks say which of you is counting on a plan" {
  var you = waiting_at(:you, :alder), robin = waiting_at(:partner, :lorne)
  expect remarks_on(you, robin) == ["Neither of you has a plan."]
  you.receive(direct([letter_by(:partner, 1, :promise, :haven, 9)]))
  robin.receive(direct([letter_by(:you, 1, :promise, :haven, 10)]))
  expect remarks_on(you, waiting_at(:partner, :lorne)) == ["Only you are counting on Haven."]
  expect remarks_on(waiting_at(:you, :alder), robin) == ["Only Robin is counting on Haven."]
  expect remarks_on(you, robin) == ["You agree on Haven, but not on the day."]
}

test "ships are said to pass only on one lane" {
  var you = waiting_at(:you, :alder), robin = waiting_at(:partner, :dunlin)
  port = each(Port.alder, Port.haven)
  you.board(:dunlin, 1, 0)
  robin.board(port, 1, 0)
  expect remarks_on(you, robin)[0].contains("on the same lane") == (port == :alder)
}

test "a diary lists two letters that are read on one day, and dates any more" {
  var you = waiting_at(:you, :alder)
  count = each(2, 3)
  you.receive(
    direct(List.filled_by(count, index => letter_by(:partner, index + 1, :ask, :haven, 9)))
  )
  page = Page { day: 6, you, partner: waiting_at(:partner, :lorne), envelopes: [] }
  expect diary([page], 0, :you)[3..]
    == if count == 2 {
      ["Reads day 1's Ask: Haven by 9", "Reads day 2's Ask: Haven by 9"]
    } else {
      ["Reads the letters of days 1, 2 and 3"]
    }
}

test "dates that don't fit on the line have one of their own" {
  var you = waiting_at(:you, :alder)
  you.receive(direct(List.filled_by(7, index => letter_by(:partner, 16 - index, :ask, :haven, 17))))
  page = Page { day: 17, you, partner: waiting_at(:partner, :lorne), envelopes: [] }
  expect diary([page], 0, :you)[3..]
    == ["Reads the letters of", "  days 10, 11, 12, 13, 14, 15 and 16"]
}

import ./game { Game }
import ./partner
import ./traveler { Draft }

// In this deal you're at Alder, and on day 1 Robin writes from Marram to ask for Gannet.
fn crossed_letters() -> List<Page> {
  var game = Game.new(2)
  game.mail(Draft { card: :promise, meeting: Meeting { port: :haven, day: 10 }, to: :marram })
  while game.ending() is none { game.end_day(partner.next_port(game.you, game.today)) }
  game.story() else panic("the game hasn't ended")
}

test "a diary has no hindsight: Robin's belief changes on the day that your letter is read" {
  pages = crossed_letters()
  read_on = pages.find_where(page => not page.partner.received.is_empty()) else panic("it's unread")
  for index in 0..pages.size {
    lines = diary(pages, index, :partner)
    plan = if index < read_on { "Gannet by day 13" } else { "Haven by day 10" }
    expect lines.has("Believes: meet at {plan}")
    expect lines.has("Reads day 1's Promise: Haven by 10") == (index == read_on)
    expect lines.has("Mails Ask: Gannet by 13 → Alder") == (index == 0)
  }
}

test "the remarks tell what neither could see" {
  pages = crossed_letters()
  expect remarks(pages[0]) == [
    "You're counting on Haven, but Robin is counting on Gannet.",
    "Your letters are crossing at sea.",
  ]
  expect remarks(pages[pages.size - 1])
    == ["You agree on Haven by day 10.", "1 letter lies unread at Alder."]
}

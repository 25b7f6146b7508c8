// Whole games in which Robin's letters tell you where Robin can go, played by their keys.
import ./app { App }
import ./chart { Line, Port }
import ./game { Page, story_of }
import ./letters
import ./players { play_day }
import ./typing { after_reading, escape, left, played, right, screen_of }

const unknown = "You don't know yet where Robin can go."

// Returns the list of letters as one line, so that a sentence reads the same if it's wrapped.
fn list_of(app: App) -> Text {
  screen_of(after_reading(app), "r").replace("│", "").words().list().join(" ")
}

test "until a letter comes, you don't know where Robin can go" {
  app = played(2, [], each(1, 3))
  expect list_of(app).contains(unknown) and screen_of(app, each("1", "2")).contains(unknown)
}

const first_reach = "On day 1, Robin could reach Corra, Fulmar, Gannet, Haven, Isola, Jasper, Kestrel, Lorne and Marram."

test "after the first letter, the list names every port, under your addresses" {
  app = played(2, [], 4)
  expect screen_of(app).contains("could you be at Gannet")
  expect list_of(app).contains("You have no forwarding addresses. {first_reach}")
}

test "the form follows the meeting's port, and leads to a better offer" {
  app = after_reading(played(2, [], 4))
  expect screen_of(app, "1d").contains("On day 1, Robin couldn't reach Dunlin.")
  expect screen_of(app, "1d{right}{right}").contains("On day 1, Robin could reach Fulmar.")
  for keys in ["", "\r", "\r{right}", "\r\rm", "\r\rd"] {
    screen = screen_of(app, "1dh{keys}")
    expect screen.contains("On day 1, Robin could reach Haven.")
      and screen.contains("waits or is sent on.")
  }

  ended = played(2, [(4, "1dh\r{right}\rm\r\r"), (6, "h\r")], 17)
  expect screen_of(ended).contains("at Haven! You meet on day 14.")
}

test "a cancel's form says nothing of where Robin can go" {
  app = each(played(2, [], 4), played(2, [(1, "1h\r\r\r ")], 2))
  screen = screen_of(after_reading(app), "3")
  expect screen.contains("Don't go to")
  expect not screen.contains("reach") and not screen.contains(unknown)
}

test "it's only advice, so you can ask for a port that Robin can't reach" {
  app = after_reading(played(2, [], 4))
  discarded = "3{escape}"
  expect screen_of(app, "{discarded}2d").contains("On day 1, Robin couldn't reach Dunlin.")
  mailed = screen_of(app, "{discarded}2d\r\r\r")
  expect mailed.contains("The plan is Dunlin") and mailed.contains("Ask ×1")
}

fn with_fewer_tickets(day: Int) -> App {
  ask = "2a\r{right.repeat(6)}\rl\r "
  played(38, [(1, "1f\r\rl\r "), (2, ask)], day)
}

test "a later letter names fewer ports, once Robin has spent a ticket" {
  fourth = list_of(with_fewer_tickets(4))
  expect fourth.contains("Promise: Fulmar by day 10") and fourth.contains("Ask: Alder by day 16")
  expect fourth.contains(
    "On day 1, Robin could reach Fulmar, Gannet, Isola, Jasper, Lorne and Marram."
  )

  eighth = with_fewer_tickets(8)
  expect screen_of(eighth).contains("Cancel, written at Isola")
  expect list_of(eighth)
    .contains("On day 6, Robin could reach Fulmar, Gannet, Isola, Jasper and Lorne.")
}

test "with no tickets left, Robin can reach one port" {
  app = played(16, [(1, "1l\r\rb\r ")], 10)
  expect screen_of(app).contains("A letter from Robin! Cancel")
  expect list_of(app).contains("On day 8, Robin could reach Gannet.")
}

test "a letter that's held for you tells you nothing" {
  app = played(2, [(1, "pa\rd\r")], 5)
  expect app.game.you.received.is_empty() and list_of(app).contains(unknown)
}

test "the list and the form say when Robin could reach a port, since Robin may have left it" {
  third = played(573, [], 3)
  expect list_of(third).contains(unknown) and screen_of(third, "1k").contains(unknown)

  fourth = after_reading(played(573, [], 4))
  expect list_of(fourth).contains("On day 1, Robin could reach Jasper, Kestrel, Lorne and Marram.")
  expect screen_of(fourth, "1k").contains("On day 1, Robin could reach Kestrel.")
  expect screen_of(fourth, "1c").contains("On day 1, Robin couldn't reach Corra.")
}

test "an older letter that comes last changes neither the day nor the ports" {
  moves: [(Int, Str); 3] = [(1, "1g\r\rm\r\r"), (3, "\r"), (6, "1h\r{left}\rm\r\r")]
  sixth = played(64, moves, 6)
  expect screen_of(sixth).contains("A letter from Robin! Cancel")
  expect list_of(sixth).contains("On day 4, Robin could reach ")

  (day, written) = each((9, 5), (10, 1))
  app = played(64, moves, day)
  expect app.game.you.sent[1].meeting == letters.Meeting { port: :haven, day: 14 }
  expect app.mode is :reading(index) and app.game.you.news()[index].written == written
  ports = "Elver, Fulmar, Haven, Isola, Jasper, Kestrel, Lorne and Marram"
  expect list_of(app).contains("On day 5, Robin could reach {ports}.")
}

test "Robin's sailings don't show in the list, with no letter to bring the news" {
  story = story_of(played(2, [], 17).game)
  robin = story[10].partner
  expect robin.sent.size == 1 and robin.route_to(:marram) is none
  expect list_of(played(2, [], 12)).contains(first_reach)
}

// A slow model, which tries every way of spending the tickets.
fn model_reach(from: Port, tickets: [Line]) -> Set<Port> {
  var ports = Set.of([from])
  for index, ticket in tickets {
    for lane in chart.lanes_from(from).filter(each => each.line == ticket) {
      ports.add_all(model_reach(lane.to, tickets[..index] + tickets[index + 1..]))
    }
  }

  ports
}

// A page is written in the evening, so this takes back any ticket that was spent that day.
fn reach_that_morning(page: Page) -> Set<Port> {
  match page.partner.place {
    :ashore(port) => model_reach(port, page.partner.tickets)
    :at_sea(voyage) => model_reach(voyage.lane.from, page.partner.tickets + [voyage.lane.line])
  }
}

test "in whole games, the list and the form both give Robin's reach on the day that they name" {
  set_time_limit(120s)
  var forms_compared = 0
  for seed in 0..15 {
    var app = App.new(u32(seed)), mornings = List<App>()
    while app.game.ending() is none {
      mornings.push(app)
      play_day(edit app, :writes)
    }

    story = story_of(app.game)
    for morning in mornings {
      (you, list) = (morning.game.you, list_of(morning))
      expect list.contains(unknown) == you.received.is_empty()
      written = you.news().map(letter => letter.written).max() else continue
      expected = reach_that_morning(story[written - 1])

      as_of = "On day {written}, Robin"
      expect list.contains("{as_of} could reach ") and not list.contains("Robin can")
      named = (list.cut_text("{as_of} could reach ").1 else panic("{list}")).cut('.').0
      expect named.replace(" and", ",")
        == expected.keys().map(port => port.title).sorted().join(", ")
      if you.card_refusal(:promise, morning.game.today) is not none { continue }
      for port in Port.all {
        verb = if expected.has(port) { "could" } else { "couldn't" }
        form = screen_of(after_reading(morning), "1{port.title[..1]}")
        expect form.contains("{as_of} {verb} reach {port.title}.")
          and not form.contains("Robin can")
        forms_compared += 1
      }
    }
  }

  expect forms_compared > 500
}

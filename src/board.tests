import ./game { story_of }
import ./letters { Meeting }
import ./typing { after_reading, deal_2, played, screen_of, until_first_letter }

// Returns the column of each ✉ on a screen.
fn envelope_columns(screen: Str) -> List<Int> {
  var columns = List<Int>()
  for line in screen.lines() {
    for column, char in line.char_list() {
      if char == '✉' { columns.push(column) }
    }
  }

  columns
}

test "✉ shows your letter where it would be with no fog" {
  moves: [(Int, Str); 1] = [(1, "1g\r\ra\r ")]
  first_evening = story_of(played(12, moves, last_day).game)[0]
  yours = first_evening.envelopes[0]
  expect yours.letter.meeting == Meeting { port: :gannet, day: 10 }
  expect yours.letter.writer is :you and yours.trip.to == :alder and yours.trip.lands == 6

  by_day = [1, 2, 3, 4, 5, 6].map(
    day => envelope_columns(screen_of(after_reading(played(12, moves, day))))
  )
  expect by_day.map(columns => columns.size) == [0, 1, 1, 0, 0, 0]
  expect by_day[2][0] < by_day[1][0]
}

test "the ticket of day 12 is in the heading until it's drawn, and is news on that day alone" {
  day = each(11, 12, 13)
  screen = screen_of(after_reading(played(2, [], day)))
  expect screen.contains("+1 ticket on day 12") == (day == 11)
  expect screen.contains("You draw a new ticket.") == (day == 12)
  drawn = if day == 11 { "" } else { "│♦ Coral│" }
  expect screen.contains("\n│♦ Coral││♣ Jade││♣ Jade│{drawn} ")
}

test "the first screen shows where you are, and your hand" {
  screen = screen_of(deal_2)
  expect ["Day 1/17", "@Alder", "Marram?", "│♦ Coral││♣ Jade││♣ Jade│", "Promise ×3"].all(
    part => screen.contains(part)
  )
}

test "the chart's marks follow your letters" {
  expect screen_of(deal_2, until_first_letter + "\r").contains("Gannet♥")
  expect screen_of(deal_2, until_first_letter + "\r2d\r\r\r").contains("Dunlin♥")
  expect not screen_of(deal_2, until_first_letter + "\r3\r").contains("♥")
}

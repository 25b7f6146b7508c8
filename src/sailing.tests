// Plotting a course and sailing it, by their keys.
import ./app { App }
import ./typing { after_typing, deal_2, escape, finished, replay_of, screen_of, until_first_letter }

test "a port's letter plots a course, and Enter sails one leg of it" {
  expect screen_of(deal_2, each("f", "F"))
    .contains("You can be at Fulmar on day 5, by ♦ Corra, ♣ Fulmar.")
  expect screen_of(deal_2, "f\r").contains("At sea until day 3, for Corra")
  expect after_typing(deal_2, "f\r \r").app.game.you.tickets == [:jade]
}

test "a trip that's refused takes no time, and the next key clears the message" {
  expect screen_of(deal_2, "m\r").contains("You have no ticket")
    and screen_of(deal_2, "m\r").contains("Day 1/")
  expect not screen_of(deal_2, "m\rf").contains("You have no ticket")
}

test "a course outlasts the list of letters, the rules and a discarded letter" {
  look = each("rr", "r{escape}", "?\r", "?{escape}", "1g\r{escape}")
  expect after_typing(deal_2, "h{look}") == after_typing(deal_2, "h")
  expect screen_of(deal_2, "h{look}\r").contains("At sea until day 3, for Dunlin")
}

test "a course is cleared by Escape, and by collecting or mailing a letter" {
  keys = each(escape, until_first_letter + "\r", "2\r\r\r", "1m\r\r\r")
  expect screen_of(deal_2, "h{keys}").contains("Press a port's first letter to plot a course")
}

test "a promise that you can keep replaces your course" {
  expect after_typing(deal_2, "h1f\r\r\r").app.course == :fulmar
}

// Your half of the replay is the one on the left.
fn is_in_your_diary(replay: Str, words: Str) -> Bool { replay.contains("\n│{words}") }

test "you're told of a storm once you've sailed, and the replay tells of it too" {
  expect screen_of(App.new(21), "k").contains("You can be at Kestrel on day 3, by ● Kestrel.")
  second = screen_of(App.new(21), "k\r")
  expect second.contains("Day 2/17")
  expect second.contains("At sea until day 4, for Kestrel. A storm adds 1 day!")
  replay = replay_of(finished(21, [(1, "k\r")]), each(2, 3))
  expect is_in_your_diary(replay, "In a storm, bound for Kestrel")
}

test "in clear weather, there's no word of a storm" {
  second = screen_of(deal_2, "d\r")
  expect second.contains("Day 2/17") and second.contains("At sea until day 3, for Dunlin.")
  expect not second.contains("storm")
  expect is_in_your_diary(replay_of(finished(2, [(1, "d\r")]), 2), "At sea, bound for Dunlin")
}

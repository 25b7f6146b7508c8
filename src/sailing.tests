// Plotting a course and sailing it, by their keys.
import ./app { App }
import ./typing { deal_2, finished, replay_of, screen_of }

// Your half of the replay is the one on the left.
fn is_in_your_diary(replay: Str, words: Str) -> Bool { replay.contains("\n│{words}") }

test "you're told of a storm once you've sailed, and the replay tells of it too" {
  expect screen_of(App.new(21), "k").contains("You can be at Kestrel on day 3, by ● Kestrel.")
  second = screen_of(App.new(21), "k\r")
  expect second.contains("Day 2/17")
  expect second.contains("At sea until day 4, for Kestrel. A storm adds 1 day!")
  replay = replay_of(finished(21, [(1, "k\r")]), each(2, 3))
  expect is_in_your_diary(replay, "In a storm, bound for Kestrel")
}

test "in clear weather, there's no word of a storm" {
  second = screen_of(deal_2, "d\r")
  expect second.contains("Day 2/17") and second.contains("At sea until day 3, for Dunlin.")
  expect not second.contains("storm")
  expect is_in_your_diary(replay_of(finished(2, [(1, "d\r")]), 2), "At sea, bound for Dunlin")
}

import ./samples { letter_by }

test "a letter's verdict tells news from old news" {
  older = letter_by(:partner, 1, :promise, :haven, 9)
  newer = letter_by(:you, 2, :ask, :fulmar, 9)
  cancel = letter_by(:partner, 3, :cancel, :fulmar, 9)
  expect verdict(older, :standing(older)) == "This is the newest plan that you know of."
  expect verdict(older, :standing(newer)) == "Old news: your letter of day 2 overrules it."
  expect verdict(cancel, :called_off(newer)) == "That meeting is off."
  expect verdict(cancel, :standing(older)) == "That doesn't call off the newest plan."
}

test "your prospects depend on your tickets and the date" {
  you = Traveler.new(:you, :alder, :lorne, [:jade])
  expect prospects(you, Meeting { port: :dunlin, day: 3 }, 1) == "You can be there on day 3."
  expect prospects(you, Meeting { port: :dunlin, day: 3 }, 2) == "You can't be there until day 4."
  expect prospects(you, Meeting { port: :corra, day: 9 }, 1) == "Your tickets don't reach it."
  expect prospects(you, Meeting { port: :alder, day: 9 }, 1) == "You're there."
}

expect sent_on_by([:alder]) == "Sent on by Alder."
expect sent_on_by([:dunlin, :alder, :dunlin]) == "Sent on by Dunlin, Alder and Dunlin."
expect sent_on_by([:alder, :dunlin, :alder, :dunlin]) == "Sent on 4 times."

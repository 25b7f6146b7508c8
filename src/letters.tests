import ./samples { letter_by }

expect current_plan([]) is :unmade
expect current_plan([letter_by(:you, 1, :cancel, :haven, 9)]) is :unmade

test "the later plan wins, whoever wrote it and whichever came first" {
  older = letter_by(each(Who.all), 2, :promise, :haven, 9)
  newer = letter_by(each(Who.all), 3, :ask, :fulmar, 12)
  expect current_plan([older, newer]) == :standing(newer)
  expect current_plan([newer, older]) == :standing(newer)
}

test "your plan wins a tie" {
  yours = letter_by(:you, 1, :ask, :haven, 9)
  theirs = letter_by(:partner, 1, :promise, :fulmar, 9)
  expect current_plan([yours, theirs]) == :standing(yours)
  expect current_plan([theirs, yours]) == :standing(yours)
}

test "a cancel works even if it overtakes its plan, and no older plan comes back" {
  older = letter_by(:you, 1, :promise, :fulmar, 9)
  plan = letter_by(:you, 2, :promise, :haven, 9)
  cancel = letter_by(:you, 3, :cancel, :haven, 9)
  expect current_plan([cancel, plan, older]) == :called_off(plan)
}

test "a cancel leaves another meeting alone, and a plan that was made again" {
  cancel = letter_by(:you, 3, :cancel, :haven, 9)
  crossed = letter_by(:partner, 2, :promise, :haven, 10)
  renewed = letter_by(:partner, 4, :promise, :haven, 9)
  expect current_plan([crossed, cancel]) == :standing(crossed)
  expect current_plan([renewed, cancel]) == :standing(renewed)
}

test "a promise is answered at the meeting, and other cards at the postmark" {
  expect letter_by(:you, 1, :promise, :haven, 9).reply_port() == :haven
  expect letter_by(:you, 1, each(Card.ask, Card.cancel), :haven, 9).reply_port() == :alder
}

// Whole games in which it gets too late for Robin to propose some ports, played by their keys.
import ./game { story_of }
import ./letters { Meeting }
import ./typing { played }

test "Robin stays where you're bound, when you couldn't get to anywhere else" {
  ended = played(1, [(12, "g\r"), (14, "\r"), (16, "\r")], 17)
  story = story_of(ended.game)
  expect story[16].partner.sent.map(letter => letter.written) == [1]
  expect story[11..].all(page => page.partner.port() == :gannet)
  expect ended.game.ending() == :met(:gannet)
}

test "a port that has fallen through, and is just near enough, beats one that's too far" {
  story = story_of(played(6, [], 17).game)
  letter = story[10].partner.sent.last() else panic("Robin hasn't written")
  expect letter.written == 11 and letter.card is :promise and letter.to == :marram
  expect letter.meeting == Meeting { port: :gannet, day: 17 }
  expect story.first_where(page => page.you.news().has(letter))?.day == 13
  expect story[10..].all(page => page.partner.port() == :gannet)
}

test "with nothing near enough, Robin neither writes nor sails" {
  story = story_of(played(55, [], 17).game)
  expect story[12].partner.port() is none
  expect story[13..].all(page => page.partner.port() == :fulmar)
  expect story[16].partner.sent == story[12].partner.sent
  expect story[16].you.news().map(letter => letter.written) == [1]
}

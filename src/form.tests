import ./letters { Letter }
import ./typing {
  after_reading, after_typing, deal_2, down, escape, left, played, right, screen_of,
  until_first_letter, up,
}

test "the form starts with the plan, or with its day and the port that you've plotted" {
  app = after_reading(played(2, [], 4))
  expect screen_of(app, "1").contains("I will be at ‹Gannet› by day  13 .   Mail it to  Marram")
  expect screen_of(app, "1{escape}h1").contains("I will be at ‹Haven› by day  13 .")
}

test "the form says when the letter lands, at the port in its last blank" {
  expect screen_of(deal_2, "1h").contains("It lands at Marram on day 4,")
  expect screen_of(deal_2, "1h\r\rh").contains("It lands at Haven on day 3,")
  expect screen_of(deal_2, "1h\r\rb").contains("It lands at Brine on day 2,")
}

fn sent_after(keys: Str) -> List<Letter> { after_typing(deal_2, keys).app.game.you.sent }

test "a letter says what was filled in" {
  [letter] = sent_after("1h\r{right}{right}{left}\rk{right}\r") else panic("there isn't one letter")
  expect letter.card is :promise and letter.meeting == Meeting { port: :haven, day: 11 }
  expect letter.from == :alder and letter.to == :lorne
}

test "a meeting's day stays between tomorrow and the last day" {
  expect sent_after("2\r{left.repeat(30)}\r\r")[0].meeting.day == 2
  expect sent_after("2\r{right.repeat(30)}\r\r")[0].meeting.day == 17
}

test "a letter that's discarded costs nothing" {
  expect after_typing(deal_2, "1h\r\r" + escape).app == deal_2
}

test "a cancel names the plan that stands, and needs one" {
  expect screen_of(deal_2, "3").contains("There's no meeting to call off.")
  expect screen_of(deal_2, until_first_letter + "\r3\r").contains("Gannet by day 13 is off.")
}

test "no key makes a cancel name another meeting" {
  move = each("", up, down)
  change = each("h", left, right)
  [cancel] = sent_after("{until_first_letter}\r3{move}{change}\r") else panic("it wasn't mailed")
  expect cancel.meeting == Meeting { port: :gannet, day: 13 }
}

test "a card is refused at sea, and after the day's letter" {
  expect screen_of(deal_2, "d\r1").contains("wait until you land")
  expect screen_of(deal_2, "1\r\r\r2").contains("only one letter a day")
}

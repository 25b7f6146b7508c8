// Choosing and leaving an address, by its keys. forwarding.tests has the letters that then follow
// it.
import ./app { with_game }
import ./game { with_you }
import ./luck
import ./traveler { Traveler }
import ./typing { after_typing, deal_2, escape, left, right, screen_of, until_first_letter }

test "in port, you see where your mail will go if you sail" {
  expect screen_of(deal_2, each("", "a", "m")).contains("Your mail will go to your next port.")
  expect screen_of(deal_2, "h").contains("You're at Alder. Your mail will go to Dunlin.")
  expect screen_of(deal_2, "hpg\r").contains("Your mail will go to Gannet.")
  expect screen_of(deal_2, "hpa\r").contains("Your mail will be held here.")
  expect not screen_of(deal_2, "h\r").contains("Your mail")
}

test "that fits beside the news of a ticket, at the port with the longest name" {
  var game = with_you(deal_2.game, Traveler.new(:you, :kestrel, :marram, []))
  while game.today < luck.payday { game.end_day(none) }
  expect screen_of(with_game(deal_2, game))
    .contains("You draw a new ticket. Your mail will go to your next port.")
}

test "p starts on where your mail would go, and a letter or an arrow picks any port" {
  expect screen_of(deal_2, "p").contains("Hold my mail here at ‹Alder›")
  expect screen_of(deal_2, "hp").contains("Send my mail on to ‹Dunlin›")
  expect screen_of(deal_2, "hp{right}{right}{left}").contains("Send my mail on to ‹Elver›")
  expect screen_of(deal_2, each("hpm", "p{left}", "hpm\rp")).contains("Send my mail on to ‹Marram›")
}

test "choosing an address costs nothing, and keeps the course" {
  app = after_typing(deal_2, "hpm\r").app
  expect app.game == deal_2.game and app.course == :haven
}

test "a choice of address lasts until you sail, and is for that sailing only" {
  meanwhile = each("", " ", "m\r", "f{escape}", "2\r\r\r", "pg{escape}", until_first_letter + "\r")
  expect screen_of(deal_2, "pm\r{meanwhile}h\rr").contains("Your addresses: Alder to Marram.")
  expect screen_of(deal_2, "pm\rh\r \rr")
    .contains("Your addresses: Alder to Marram, Dunlin to Haven.")
}

test "Escape discards a choice of address, and p is refused at sea" {
  keys = "hr{escape}?{escape}1{escape}pg{escape}"
  expect after_typing(deal_2, keys) == after_typing(deal_2, "h")
  expect screen_of(deal_2, keys).contains("Your mail will go to Dunlin.")
  at_sea = screen_of(deal_2, "{keys}\rp")
  expect at_sea.contains("Day 2/17") and at_sea.contains("That will have to wait until you land.")
}

test "the list of letters gives your addresses" {
  expect screen_of(deal_2, "hr").contains("You have no forwarding addresses.")
  expect screen_of(deal_2, "h\rr").contains("Your addresses: Alder to Dunlin.")
  expect screen_of(deal_2, "h\r \rr").contains("Your addresses: Alder to Dunlin, Dunlin to Haven.")
}

test "holding your mail leaves no address" {
  expect screen_of(deal_2, "hpa\r\rr").contains("You have no forwarding addresses.")
}

test "a letter isn't seen by someone who has left its port, and no address" {
  expect after_typing(deal_2, "pa\rd\r" + until_first_letter).app.game.you.received.is_empty()
}

import ./typing { after_reading, deal_2, escape, played, screen_of }

test "the form starts with the plan, or with its day and the port that you've plotted" {
  app = after_reading(played(2, [], 4))
  expect screen_of(app, "1").contains("I will be at ‹Gannet› by day  13 .   Mail it to  Marram")
  expect screen_of(app, "1{escape}h1").contains("I will be at ‹Haven› by day  13 .")
}

test "the form says when the letter lands, at the port in its last blank" {
  expect screen_of(deal_2, "1h").contains("It lands at Marram on day 4,")
  expect screen_of(deal_2, "1h\r\rh").contains("It lands at Haven on day 3,")
  expect screen_of(deal_2, "1h\r\rb").contains("It lands at Brine on day 2,")
}

import ./typing { deal_2, screen_of }

test "the rules fit on the smallest screen" {
  expect screen_of(deal_2, "?").contains("last wanted mail.")
    and screen_of(deal_2, "?\r").contains("@Alder")
}

test "the rules explain forwarding, p and ✉" {
  rules = screen_of(deal_2, "?")
  expect ["leaves an address", "press p", "✉ is your letter"].all(part => rules.contains(part))
}

test "the rules mention where Robin can go, and that the news can be old" {
  expect screen_of(deal_2, "?")
    .contains("where Robin can go (press r), but Robin may have sailed or written since.")
}

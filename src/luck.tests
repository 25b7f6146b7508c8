import ./letters { last_day }

// Returns both travelers' fortunes for each day of many deals.
fn fortunes() -> List<(Fortune, Fortune)> {
  List.filled_by(300 * last_day, index => {
    (seed, day) = (u32(index / last_day), index % last_day + 1)
    (fortune(seed, :you, day), fortune(seed, :partner, day))
  })
}

fn percent_of(is_counted: fn(Fortune, Fortune) -> Bool) -> Int {
  days = fortunes()
  100 * days.count(((yours, theirs)) => is_counted(yours, theirs)) / days.size
}

test "storms delay three voyages in ten, and fog four letters in ten, by a day or two" {
  expect 18 <= percent_of((yours, _) => yours.storm == 1) < 22
  expect 8 <= percent_of((yours, _) => yours.storm == 2) < 12
  expect 18 <= percent_of((yours, _) => yours.fog == 1) < 22
  expect 18 <= percent_of((yours, _) => yours.fog == 2) < 22
}

// You're told of your storms, so they mustn't be a clue to anything else.
test "a storm of yours coincides with your fog, or your partner's weather, only by chance" {
  expect 7 <= percent_of((yours, theirs) => yours.storm > 0 and theirs.storm > 0) < 11
  expect 10 <= percent_of((yours, theirs) => yours.storm > 0 and theirs.fog > 0) < 14
  expect 10 <= percent_of((yours, _) => yours.storm > 0 and yours.fog > 0) < 14
}

test "each is dealt three tickets and seven cards, and they can reach a port in common" (
  seed: u32,
) {
  (you, them) = deal(seed)
  for me in [you, them] {
    expect me.tickets.size == 3 and me.letters().is_empty()
    expect me.cards == [:promise, :promise, :promise, :ask, :ask, :cancel, :cancel]
  }

  expect Port.all.any(
    port => [you, them].all(me => me.arrival(port, 1) is some(day) and day <= last_day)
  )
}

test "neither can sail to the other's home at first" (seed: u32) {
  (you, them) = deal(seed)
  expect you.port() == them.sweethearts_home and them.port() == you.sweethearts_home
  expect you.route_to(you.sweethearts_home) is none
  expect them.route_to(them.sweethearts_home) is none
}

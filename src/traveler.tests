import ./samples { direct, draft_for, letter_by }

fn at_alder() -> Traveler { Traveler.new(:you, :alder, :lorne, [:jade, :amber]) }

test "a voyage spends a ticket, and a storm makes it longer" {
  var you = at_alder()
  you.board(:dunlin, 1, 1)
  expect you.tickets == [:amber] and you.arrival(:gannet, 1) == 6
  you.land_if_due(3)
  expect you.port() is none
  you.land_if_due(4)
  expect you.port() == :dunlin
}

test "an address stands from the day of sailing until its traveler lands there again" {
  var you = Traveler.new(each(Who.all), :alder, :lorne, [:jade, :jade])
  (out, back) = (Address { from: :alder, to: :dunlin }, Address { from: :dunlin, to: :alder })
  you.board(:dunlin, 1, 0)
  expect you.addresses == [out]
  you.land_if_due(3)
  you.board(:alder, 3, 1)
  you.land_if_due(5)
  expect you.addresses == [out, back]
  you.land_if_due(6)
  expect you.addresses == [back]
}

test "a ship needs a lane, and a ticket for its line" {
  var you = at_alder()
  expect you.board(each(Port.corra, Port.gannet, Port.alder), 1, 0) fails :no_ticket
}

test "nobody boards or writes at sea" {
  var you = at_alder()
  you.board(:dunlin, 1, 0)
  expect you.board(:gannet, 2, 0) fails :at_sea
  expect you.write(draft_for(:ask, :gannet, 9, :lorne), 2) fails :at_sea
}

test "a meeting can be kept if the tickets get there by its day" {
  expect at_alder().can_keep(Meeting { port: :gannet, day: 5 }, 1)
  expect not at_alder().can_keep(Meeting { port: :gannet, day: 4 }, 1)
  expect not at_alder().can_keep(Meeting { port: :haven, day: letters.last_day }, 1)
}

test "a letter spends a card, and there's one a day" {
  var you = at_alder()
  expect you.write(draft_for(:cancel, :gannet, 9, :lorne), 1) fails :nothing_to_cancel
  expect you.write(draft_for(:ask, :gannet, 1, :lorne), 1) fails :too_soon
  expect you.write(draft_for(:ask, :gannet, 9, :lorne), 1) == letter_by(:you, 1, :ask, :gannet, 9)
  expect you.write(draft_for(:promise, :gannet, 9, :lorne), 1) fails :written_today
  _ = you.write(draft_for(:ask, :gannet, 9, :lorne), 2)
  expect you.write(draft_for(:ask, :gannet, 9, :lorne), 3) fails :no_card
}

test "a late letter with old news doesn't change what a traveler believes" {
  var you = at_alder()
  expect you.belief() == Belief { plan: :unmade, reply_port: :lorne }
  newer = letter_by(:partner, 3, :promise, :haven, 9)
  you.receive(direct([newer]))
  you.receive(direct([letter_by(:partner, 1, :promise, :fulmar, 9)]))
  expect you.belief() == Belief { plan: :standing(newer), reply_port: :haven }
}

fn reach_told(who: Who, home: Port, tickets: [Line], today: Day) -> List<Port>? {
  var me = Traveler.new(who, home, :lorne, tickets)
  me.write(draft_for(:ask, :gannet, letters.last_day, :lorne), today).reach
}

test "your partner's letter tells where the tickets reach, however long the trip" {
  today = each(1, letters.last_day - 1)
  expect reach_told(:partner, :haven, [:jade, :jade], today) == [:alder, :dunlin, :haven]
  expect reach_told(:partner, :haven, [], today) == [:haven]
}

test "your letter tells nothing of your tickets" {
  expect reach_told(:you, :haven, [:jade, :jade], 1) is none
}

test "a late letter with old news doesn't change where you think your partner can go" {
  var you = at_alder()
  expect you.sweethearts_reach() is none
  older = Letter { ..letter_by(:partner, 1, :promise, :haven, 9), reach: [:gannet, :haven] }
  newer = Letter { ..letter_by(:partner, 3, :cancel, :haven, 9), reach: [:gannet] }
  you.receive(direct(each([older, newer], [newer, older])))
  expect you.sweethearts_reach() == Reach { day: 3, ports: [:gannet] }
}

// One traveler's hand, position, letters and addresses, which is all that the traveler knows.
import ./chart { Lane, Line, Port, Route }
import ./letters { Card, Day, Letter, Meeting, Plan, Who }
import ./post { Address, Delivery }

pub const writing_case: List<Card> = [:promise, :promise, :promise, :ask, :ask, :cancel, :cancel]

// The days that a storm adds to a voyage. Its passenger finds out on leaving port.
pub type Storm = Int where 0 <= it <= 2

pub data Voyage { lane: Lane, left: Day, storm: Storm }

pub fn Voyage.lands(self) -> Int { @left + @lane.days + @storm }

pub type Place = ashore(Port) | at_sea(Voyage)

// Which address to leave on sailing. To have mail held is to leave none.
pub type AddressChoice = next_port | send_to(Port) | hold

// Picking the port that you're in has your mail held there.
pub fn AddressChoice.of_pick(picked: Port, here: Port) -> AddressChoice {
  if picked == here { :hold } else { :send_to(picked) }
}

// A letter before it's dated, signed and postmarked.
pub data Draft { card: Card, meeting: Meeting, to: Port }

// What a traveler makes of their letters: the plan, and where a letter should find the other one.
pub data Belief { plan: Plan, reply_port: Port }

// Where a traveler's sweetheart could go on one day. They may have sailed or drawn a ticket since,
// which the traveler has no way to know.
pub data Reach { day: Day, ports: List<Port> }

pub table Refusal   | message: Str {
  at_sea            | "That will have to wait until you land."
  no_ticket         | "You have no ticket for that trip."
  no_card           | "You have none of those cards left."
  written_today     | "You can mail only one letter a day."
  too_soon          | "A meeting has to be on a later day."
  nothing_to_cancel | "There's no meeting to call off."
}

pub type Traveler {
  pub readonly who: Who,
  pub readonly sweethearts_home: Port,
  pub readonly place: Place,
  pub readonly tickets: List<Line>,
  pub readonly cards: List<Card> = writing_case,
  pub readonly sent: List<Letter> = [],
  pub readonly received: List<Delivery> = [],
  // The addresses that still stand, with the oldest first.
  pub readonly addresses: List<Address> = [],
}
  claim every letter in @sent { letter.writer == @who }
  claim letters.is_one_a_day(@sent)

  // Each of your partner's letters tells where its writer can go, and none of yours does.
  claim every letter in @sent { (letter.reach is none) == (@who is :you) }

  // Each card of the writing case is still in the hand, or was spent on one letter.
  claim every card: Card {
    @cards.count_of(card) + @sent.count(letter => letter.card == card)
      == writing_case.count_of(card)
  }

  // No address takes mail away from the port that its traveler is in, and no port has two.
  claim every address in @addresses { @place != :ashore(address.from) }
  claim post.is_one_a_port(@addresses)

pub fn Traveler.new(who: Who, home: Port, sweethearts_home: Port, tickets: [Line]) -> Traveler {
  Traveler { who, sweethearts_home, place: :ashore(home), tickets: copy tickets }
}

pub fn Traveler.port(self) -> Port? {
  if @place is :ashore(port) { port } else { none }
}

// Returns the letters received. The way that they came has no bearing on what they say.
pub fn Traveler.news(self) -> List<Letter> { @received.map(delivery => delivery.letter) }

pub fn Traveler.letters(self) -> List<Letter> { @sent + @news() }

pub fn Traveler.plan(self) -> Plan {
  claim result == letters.current_plan(@sent + @news())

  // No plan that has been received is newer than the one that's followed.
  claim every letter in @news() {
    letter.card is :cancel or match result {
      :unmade => false
      :standing(plan) | :called_off(plan) => plan.written >= letter.written
    }
  }

  letters.current_plan(@letters())
}

// Returns the sweetheart's most recently written letter, of those that have been collected.
pub fn Traveler.latest_news(self) -> Letter? {
  claim match result {
    none => @received.is_empty()
    some(latest) => @news().has(latest)
      and every other in @news() { not letters.is_later(other, latest) }
  }

  @news().max_by(letter => letter.recency())
}

// Returns where the sweetheart could go when they wrote their latest letter.
pub fn Traveler.sweethearts_reach(self) -> Reach? {
  latest = try @latest_news()
  Reach { day: latest.written, ports: try latest.reach }
}

pub fn Traveler.belief(self) -> Belief {
  claim result.plan == @plan()

  reply_port = @latest_news().map(letter => letter.reply_port()) else @sweethearts_home
  Belief { plan: @plan(), reply_port }
}

// Returns the quickest route from this port, or from the next one if the traveler is at sea.
pub fn Traveler.route_to(self, port: Port) -> Route? {
  claim if @place is :ashore(here) { result == chart.quickest_route(here, port, @tickets) }

  start = match @place {
    :ashore(here) => here
    :at_sea(voyage) => voyage.lane.to
  }

  chart.quickest_route(start, port, @tickets)
}

// Returns the port that the traveler is in or bound for, and all that the tickets reach from there.
fn Traveler.reach(self) -> List<Port> {
  claim if @place is :ashore(here) { chart.is_reach(result, here, @tickets) }

  Port.all.filter(port => @route_to(port) is not none)
}

// Returns the first day that the tickets in hand could reach a port, if no more storms come.
pub fn Traveler.arrival(self, port: Port, today: Day) -> Int? {
  start = match @place {
    :ashore(_) => today
    :at_sea(voyage) => voyage.lands()
  }

  @route_to(port).map(route => start + route.days())
}

pub fn Traveler.can_keep(self, meeting: Meeting, today: Day) -> Bool {
  // A meeting can be kept just when the tickets buy some trip that gets there by its day.
  claim if @place is :ashore(here) {
    result == any legs: List<Lane> {
      chart.is_trip(legs, here, meeting.port, @tickets)
        and today + legs.sum(leg => leg.days) <= meeting.day
    }
  }

  @arrival(meeting.port, today) is some(day) and day <= meeting.day
}

// Returns the reason that this card can't be played today, if there is one.
pub fn Traveler.card_refusal(self, card: Card, today: Day) -> Refusal? {
  claim (result is none)
    == (@place is :ashore(_)
      and (every letter in @sent { letter.written != today })
      and @cards.has(card)
      and (card is not :cancel or @plan() is :standing(_)))

  if @place is :at_sea(_) { return :at_sea }
  if @sent.any(letter => letter.written == today) { return :written_today }
  if not @cards.has(card) { return :no_card }
  if card is :cancel and @plan() is not :standing(_) { return :nothing_to_cancel }
  none
}

pub spec fn Traveler.may_write(self, draft: Draft, today: Day) -> Bool {
  @card_refusal(draft.card, today) is none and (draft.card is :cancel or draft.meeting.day > today)
}

// Nothing stops a traveler from promising more than their tickets allow.
pub fn Traveler.write(edit self, draft: Draft, today: Day) -> Letter {
  claim if fails { identical(self, old self) }
  claim if succeeds { @place == :ashore(result.from) and result.written == today }
  claim if succeeds {
    every letter in old @sent { letter.written != today }
  }

  claim if succeeds { is_permutation(@cards + [result.card], old @cards) }

  // The letter says what was drafted.
  claim if succeeds {
    Draft { card: result.card, meeting: result.meeting, to: result.to } == draft
      and @sent == old @sent + [result]
  }

  claim if succeeds and result.reach is some(ports) { chart.is_reach(ports, result.from, @tickets) }

  // Nothing changes but the cards and the letters sent.
  claim identical(self, Traveler { ..old self, cards: @cards, sent: @sent })

  claim succeeds == (old self).may_write(draft, today)

  if @card_refusal(draft.card, today) is some(refusal) { fail refusal }
  if draft.card is not :cancel and draft.meeting.day <= today { fail Refusal.too_soon }
  from = @port() else panic("a traveler at sea was allowed to write")
  reach = if @who is :partner { some(@reach()) } else { none }
  _ = @cards.remove(@cards.find(draft.card) else panic("a card that isn't held was allowed"))

  Draft { card, meeting, to } = draft
  letter = Letter { writer: @who, written: today, card, meeting, from, to, reach }
  @sent.push(letter)
  letter
}

pub spec fn Traveler.may_board(self, to: Port) -> Bool {
  any lane: Lane {
    chart.is_charted(lane)
      and @place == :ashore(lane.from)
      and lane.to == to
      and @tickets.has(lane.line)
  }
}

// Sails for a neighboring port.
pub fn Traveler.board(
  edit self,
  to: Port,
  today: Day,
  storm: Storm,
  address_choice: AddressChoice = :next_port,
) {
  claim if fails { identical(self, old self) }
  claim if succeeds {
    @place is :at_sea(voyage)
      and old @place == :ashore(voyage.lane.from)
      and voyage.lane.to == to
      and chart.is_charted(voyage.lane)
      and voyage.left == today
      and voyage.storm == storm
      and is_permutation(@tickets + [voyage.lane.line], old @tickets)
  }

  // It leaves just the address that was asked for, and changes no other.
  claim if succeeds and old @place is :ashore(from) {
    match address_choice {
      :next_port => @addresses == old @addresses + [Address { from, to }]
      :send_to(port) => @addresses == old @addresses + [Address { from, to: port }]
      :hold => @addresses == old @addresses
    }
  }

  claim identical(self, Traveler {
    ..old self,
    place: @place,
    tickets: @tickets,
    addresses: @addresses,
  })

  claim succeeds == (old self).may_board(to)

  here = @port() else fail Refusal.at_sea
  lane = chart.lanes_from(here).first_where(lane => lane.to == to) else fail Refusal.no_ticket

  // No other ship goes there, so no other ticket would do.
  prove every other: Lane {
    if chart.is_charted(other) and other.from == here and other.to == to { other == lane }
  } by {
    if chart.is_charted(other) and other.from == here and other.to == to {
      chart.one_lane_joins_two_ports(lane, other)
    }
  }

  ticket = @tickets.find(lane.line) else fail Refusal.no_ticket
  _ = @tickets.remove(ticket)
  @place = :at_sea(Voyage { lane, left: today, storm })
  match address_choice {
    :next_port => @addresses.push(Address { from: here, to })
    :send_to(port) => @addresses.push(Address { from: here, to: port })
    :hold => {}
  }
}

// An address lapses when its traveler lands at the port where it was left.
pub fn Traveler.land_if_due(edit self, today: Day) {
  if @place is :at_sea(voyage) and voyage.lands() <= today {
    port = voyage.lane.to
    @place = :ashore(port)
    @addresses.retain(address => address.from != port)
  }
}

pub fn Traveler.draw_ticket(edit self, line: Line) { @tickets.push(line) }

pub fn Traveler.receive(edit self, collected: [Delivery]) { @received.extend(collected) }

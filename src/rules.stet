// What a day may do to the travelers and their letters. Only claims use this, so keep it apart from
// the game that it checks. It relies on `write`, `board` and `mail_days`, which have their own
// claims.
import ./chart { Line, Port }
import ./letters { Day, Letter }
import ./partner
import ./post { Address, Delivery, Envelope, Fog, Trip }
import ./traveler { AddressChoice, Draft, Place, Storm, Traveler }

// Returns the traveler after boarding for a port, or as they were if there's none.
pub fn after_sailing(
  me: Traveler,
  to: Port?,
  today: Day,
  storm: Storm,
  address_choice: AddressChoice,
) -> Traveler {
  var after = copy me
  if to is some(port) { after.board(port, today, storm, address_choice) }
  after
}

// Returns the traveler after writing a letter, or as they were if there's none.
pub fn after_writing(me: Traveler, draft: Draft?, today: Day) -> Traveler {
  var after = copy me
  if draft is some(chosen) { _ = after.write(chosen, today) }
  after
}

// The partner writes what it chose to, and then sails where it chose to, and does nothing else.
// It always leaves the usual address.
pub fn after_partners_turn(me: Traveler, today: Day, storm: Storm) -> Traveler {
  written = after_writing(me, partner.next_letter(me, today), today)
  after_sailing(written, partner.next_port(written, today), today, storm, :next_port)
}

// The trip begins on this day, and takes the mail's usual time and the fog.
spec fn leaves_on(trip: Trip, day: Int, fog: Fog) -> Bool {
  trip.left == day and trip.lands == day + post.mail_days(trip.from, trip.to) + fog
}

// The post gains the letter that was just written, if there is one, and it's late by just the fog.
pub spec fn is_mailed(
  before: Traveler,
  after: Traveler,
  old_envelopes: [Envelope],
  envelopes: [Envelope],
  fog: Fog,
) -> Bool {
  if after.sent == before.sent { return envelopes == old_envelopes }
  Envelope { letter, sent_on_by, trip } = envelopes.last() else return false
  after.sent == before.sent + [letter]
    and envelopes[..envelopes.size - 1] == old_envelopes
    and sent_on_by.is_empty()
    and trip.from == letter.from
    and trip.to == letter.to
    and leaves_on(trip, letter.written, fog)
}

pub spec fn copies_in(envelopes: [Envelope], letter: Letter) -> Int {
  envelopes.count(envelope => envelope.letter == letter)
}

// The writer's letters are just those that the reader holds and those still in the post.
pub spec fn is_accounted_for(writer: Traveler, reader: Traveler, envelopes: [Envelope]) -> Bool {
  every letter: Letter {
    in_post = if letter.writer == writer.who { copies_in(envelopes, letter) } else { 0 }
    writer.sent.count_of(letter) == reader.news().count_of(letter) + in_post
  }
}

// Whether this envelope is for this traveler, and both have reached the same port.
pub spec fn are_together(envelope: Envelope, reader: Traveler, today: Int) -> Bool {
  envelope.letter.writer != reader.who
    and envelope.trip.lands <= today
    and reader.place == :ashore(envelope.trip.to)
}

// Whether this envelope is for this traveler, and has landed where they have an address.
pub spec fn is_at_an_address(envelope: Envelope, reader: Traveler, today: Int) -> Bool {
  envelope.letter.writer != reader.who
    and envelope.trip.lands <= today
    and any address in reader.addresses { address.from == envelope.trip.to }
}

// The same letter leaves today, from where it landed, for the address that its reader left there.
pub spec fn is_sent_on(
  before: Envelope,
  after: Envelope,
  reader: Traveler,
  today: Int,
  fog: Fog,
) -> Bool {
  after.letter == before.letter
    and after.sent_on_by == before.sent_on_by + [before.trip.to]
    and after.trip.from == before.trip.to
    and reader.addresses.has(Address { from: after.trip.from, to: after.trip.to })
    and leaves_on(after.trip, today, fog)
}

spec fn opened(envelope: Envelope) -> Delivery {
  Delivery { letter: envelope.letter, sent_on_by: envelope.sent_on_by }
}

// Overnight, a traveler gains all the letters that they're together with, and no others.
pub spec fn is_delivered(
  envelopes: [Envelope],
  before: Traveler,
  after: Traveler,
  today: Int,
) -> Bool {
  (every delivery in after.received {
    before.received.has(delivery) or any envelope in envelopes {
      opened(envelope) == delivery and are_together(envelope, after, today)
    }
  })
    and every envelope in envelopes {
      if are_together(envelope, after, today) { after.received.has(opened(envelope)) }
    }
}

spec fn place_next_morning(place: Place, today: Int) -> Place {
  match place {
    :at_sea(voyage) if voyage.left + voyage.lane.days + voyage.storm <= today =>
      :ashore(voyage.lane.to)
    else => place
  }
}

// Apart from bringing letters, a night only lands a ship that's due, ends the address at its port
// and adds the ticket drawn.
pub spec fn is_next_morning(before: Traveler, after: Traveler, today: Int, drawn: Line?) -> Bool {
  after.who == before.who
    and after.sweethearts_home == before.sweethearts_home
    and after.place == place_next_morning(before.place, today)
    and after.tickets
      == (if drawn is some(line) { before.tickets + [line] } else { before.tickets })
    and after.addresses == before.addresses.filter(each => after.place != :ashore(each.from))
    and after.cards == before.cards
    and after.sent == before.sent
    and before.received.is_prefix_of(after.received)
}

// The post, which carries each letter to the port on its envelope. Wherever a letter lands, it's
// sent on if its reader has left an address there, and is otherwise held.
import ./chart { Port }
import ./letters { Day, Letter, Who }

// Mail boats cover three days of sailing in one.
const mail_speed = 3

// The days that fog adds to a letter's trip. Its writer isn't told.
pub type Fog = Int where 0 <= it <= 2

// Returns how long a letter takes in clear weather. Even one that stays in port takes a day.
pub fn mail_days(from: Port, to: Port) -> Int {
  claim result >= 1

  // That's the fewest days in which it could cover the distance.
  claim 3 * result >= chart.distance(from, to)
  claim result == 1 or 3 * (result - 1) < chart.distance(from, to)

  max(chart.distance(from, to).ceil_div(mail_speed), 1)
}

// A traveler leaves this on sailing, so that their mail is sent on from that port.
pub data Address { from: Port, to: Port }

pub spec fn is_one_a_port(addresses: [Address]) -> Bool {
  every a in addresses {
    every b in addresses {
      if a.from == b.from { a == b }
    }
  }
}

// A letter's passage to a port. It can't be collected until the day that it `lands`.
pub data Trip { from: Port, to: Port, left: Day, lands: Int }

// A letter that's mailed to its own postmark never leaves port.
pub fn Trip.is_at_sea(self, today: Day) -> Bool { @from != @to and @left <= today < @lands }

fn trip_between(from: Port, to: Port, left: Day, fog: Fog) -> Trip {
  Trip { from, to, left, lands: left + mail_days(from, to) + fog }
}

pub fn first_trip(letter: Letter, fog: Fog) -> Trip {
  trip_between(letter.from, letter.to, letter.written, fog)
}

// A letter that has been mailed and not yet collected. It's on this trip, or lies at the end of it.
pub data Envelope { letter: Letter, sent_on_by: List<Port> = [], trip: Trip }

// All that a reader learns from the post: a letter, and the ports that sent it on, in order.
pub data Delivery { letter: Letter, sent_on_by: List<Port> }

pub type Post { pub readonly envelopes: List<Envelope> = [] }
  // No letter lands on the day that it's written, or before a mail boat could bring it.
  claim every envelope in @envelopes { envelope.trip.lands > envelope.letter.written }
  claim every envelope in @envelopes {
    Letter { written, from, to, .. } = envelope.letter
    3 * (envelope.trip.lands - written) >= chart.distance(from, to)
  }

  // Nor does one that's sent on get there that day, or outrun the boat.
  claim every envelope in @envelopes {
    Trip { from, to, left, lands } = envelope.trip
    lands > left and 3 * (lands - left) >= chart.distance(from, to)
  }

pub fn Post.new() -> Post { Post {} }

pub fn Post.accept(edit self, letter: Letter, fog: Fog) {
  // The post keeps all that it had, and gains this letter, on its first trip.
  spec lands = letter.written + mail_days(letter.from, letter.to) + fog
  spec trip = Trip { from: letter.from, to: letter.to, left: letter.written, lands }
  claim @envelopes == old @envelopes + [Envelope { letter, sent_on_by: [], trip }]

  @envelopes.push(Envelope { letter, trip: first_trip(letter, fog) })
}

pub fn Envelope.is_waiting_for(self, reader: Who, port: Port, today: Day) -> Bool {
  @letter.writer == reader.other() and @trip.to == port and @trip.lands <= today
}

// Hands over all that's waiting at this port for this reader, and keeps the rest.
pub fn Post.collect(edit self, reader: Who, port: Port, today: Day) -> List<Delivery> {
  claim every delivery in result {
    letter = delivery.letter
    letter.writer != reader
      and letter.written < today
      and any envelope in old @envelopes { envelope.letter == letter and envelope.trip.to == port }
  }

  claim result.size + @envelopes.size == (old @envelopes).size
  claim every letter: Letter {
    result.count(each => each.letter == letter) + @envelopes.count(each => each.letter == letter)
      == (old @envelopes).count(each => each.letter == letter)
  }

  waiting = @envelopes.filter(envelope => envelope.is_waiting_for(reader, port, today))
  @envelopes.retain(envelope => not envelope.is_waiting_for(reader, port, today))
  waiting.map(envelope => Delivery { letter: envelope.letter, sent_on_by: envelope.sent_on_by })
}

// Sends on all that has landed for this reader where they've left an address. `fog` is the
// writer's.
pub fn Post.send_on(edit self, reader: Who, addresses: [Address], today: Day, fog: Fog) {
  @envelopes = @envelopes.map(envelope => envelope.forwarded(reader, addresses, today, fog))
}

// Returns the envelope on its next trip, or as it is if none of these addresses applies to it.
fn Envelope.forwarded(self, reader: Who, addresses: [Address], today: Day, fog: Fog) -> Envelope {
  address = addresses.first_where(each => @is_waiting_for(reader, each.from, today))
  Address { from, to } = address else return self
  Envelope {
    letter: @letter,
    sent_on_by: @sent_on_by + [from],
    trip: trip_between(from, to, today, fog),
  }
}

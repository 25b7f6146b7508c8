// The post, which carries each letter to the port on its envelope and holds it there.
import ./chart { Port }
import ./letters { Day, Letter, Who }

// Mail boats cover three days of sailing in one.
const mail_speed = 3

// The days that fog adds to a letter's trip. Its writer isn't told.
pub type Fog = Int where 0 <= it <= 2

// Returns how long a letter takes in clear weather. Even one that stays in port takes a day.
pub fn mail_days(from: Port, to: Port) -> Int {
  claim result >= 1

  // That's the fewest days in which it could cover the distance.
  claim 3 * result >= chart.distance(from, to)
  claim result == 1 or 3 * (result - 1) < chart.distance(from, to)

  max(chart.distance(from, to).ceil_div(mail_speed), 1)
}

// An address that a traveler leaves on sailing, so that their mail is sent on from that port.
pub data Forwarding { from: Port, to: Port }

pub spec fn is_one_a_port(forwardings: [Forwarding]) -> Bool {
  every a in forwardings {
    every b in forwardings {
      if a.from == b.from { a == b }
    }
  }
}

// A letter that has been mailed and not yet collected. It's at sea until the day that it `lands`.
pub data Envelope { letter: Letter, lands: Int }

pub type Post { pub readonly envelopes: List<Envelope> = [] }
  // No letter lands on the day that it's written, or before a mail boat could bring it.
  claim every envelope in @envelopes { envelope.lands > envelope.letter.written }
  claim every envelope in @envelopes {
    Letter { written, from, to, .. } = envelope.letter
    3 * (envelope.lands - written) >= chart.distance(from, to)
  }

pub fn Post.new() -> Post { Post {} }

pub fn Post.mail(edit self, letter: Letter, fog: Fog) {
  claim @envelopes.size == (old @envelopes).size + 1 and (old @envelopes).is_prefix_of(@envelopes)
  claim @envelopes.last() is some(added)
    and added.letter == letter
    and added.lands == letter.written + mail_days(letter.from, letter.to) + fog
  claim @envelopes.map(each => each.letter) == (old @envelopes).map(each => each.letter) + [letter]
  claim every envelope in old @envelopes { @envelopes.has(envelope) }

  lands = letter.written + mail_days(letter.from, letter.to) + fog
  @envelopes.push(Envelope { letter, lands })
}

pub fn Envelope.is_waiting_for(self, reader: Who, port: Port, today: Day) -> Bool {
  @letter.writer == reader.other() and @letter.to == port and @lands <= today
}

// Hands over all that's waiting at this port for this reader, and keeps the rest.
pub fn Post.collect(edit self, reader: Who, port: Port, today: Day) -> List<Letter> {
  claim every letter in result {
    letter.writer != reader and letter.to == port and letter.written < today
  }

  claim result.size + @envelopes.size == (old @envelopes).size
  claim every letter: Letter {
    result.count_of(letter) + @envelopes.count(each => each.letter == letter)
      == (old @envelopes).count(each => each.letter == letter)
  }

  waiting = @envelopes.filter(envelope => envelope.is_waiting_for(reader, port, today))
  @envelopes.retain(envelope => not envelope.is_waiting_for(reader, port, today))
  waiting.map(envelope => envelope.letter)
}

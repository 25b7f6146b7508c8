// Values that several modules' tests share.
import ./chart { Port }
import ./letters { Card, Day, Letter, Meeting, Who }
import ./post { Delivery }
import ./traveler { Draft }

// Returns a letter between your home at Alder and your partner's at Lorne.
pub fn letter_by(writer: Who, written: Day, card: Card, port: Port, day: Day) -> Letter {
  (from, to) = if writer is :you { (Port.alder, Port.lorne) } else { (Port.lorne, Port.alder) }
  Letter { writer, written, card, meeting: Meeting { port, day }, from, to }
}

pub fn draft_for(card: Card, port: Port, day: Day, to: Port) -> Draft {
  Draft { card, meeting: Meeting { port, day }, to }
}

// Returns these letters as they're handed over if no port has sent them on.
pub fn direct(mailed: [Letter]) -> List<Delivery> {
  mailed.map(letter => Delivery { letter, sent_on_by: [] })
}

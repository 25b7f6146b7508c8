// Tells what happened on each day of a finished game, and what each traveler believed that day.
import ./game { Ending, Page }
import ./letters { Day, Letter, Meeting, Plan, Who }
import ./post { Envelope }
import ./traveler { Traveler }
import ./words { partner_name }

// Any more letters than this, read on one day, are given only by their dates.
const max_listed = 2

// A diary has this much room on the smallest screen.
const diary_columns = 38

// Any more ports than this may not fit on a line, so they're counted instead of named.
const max_named_ports = 6

pub fn outcome(ending: Ending, day: Day) -> Text {
  match ending {
    :met(port) => "♥ There's {partner_name}, on the quay at {port.title}! You meet on day {day}."
    :missed => "The season's last ship is in, and {partner_name} isn't on it. You never meet."
  }
}

// Returns one traveler's day, as short lines.
pub fn diary(pages: [Page], index: Size, who: Who) -> List<Text> {
  page = pages[index]
  me = page.traveler(who)
  belief = me.belief()
  other = if who is :you { partner_name } else { "you" }
  var lines: List<Text> = [
    movement(me, page.day),
    "Believes: {believed_plan(belief.plan, page.day)}",
    "Expects mail to find {other} at {belief.reply_port.title}",
  ]

  already_read = if index == 0 { 0 } else { pages[index - 1].traveler(who).received.size }
  lines.append(reading(me.news()[already_read..]))

  for letter in me.sent {
    if letter.written == page.day { lines.push("Mails {brief(letter)} → {letter.to.title}") }
  }

  if me.place is :at_sea(voyage) and voyage.left == page.day {
    lines.push(match me.addresses.first_where(each => each.from == voyage.lane.from) {
      some(address) => "Leaves an address: {words.from_and_to(address)}"
      none => "Has mail held at {voyage.lane.from.title}"
    })
  }

  lines
}

// A diary has no hindsight: it would read the same however the game had gone on.
pub proof fn diary_ignores_later_days(pages: [Page], other: [Page], index: Size, who: Who) {
  require index < pages.size, index < other.size, pages[..index + 1] == other[..index + 1]
  claim diary(pages, index, who) == diary(other, index, who)
}

fn reading(collected: [Letter]) -> List<Text> {
  if collected.size <= max_listed {
    return collected.map(letter => "Reads day {letter.written}'s {brief(letter)}")
  }

  (opening, dates) = ("Reads the letters of", words.dates(collected))
  line = "{opening} {dates}"
  if line.size <= diary_columns { [line] } else { [opening, "  {dates}"] }
}

fn brief(letter: Letter) -> Text {
  "{letter.card.title}: {letter.meeting.port.title} by {letter.meeting.day}"
}

fn movement(me: Traveler, day: Day) -> Text {
  match me.place {
    :ashore(port) => "At {port.title}"
    :at_sea(voyage) if voyage.left == day =>
      "Sails from {voyage.lane.from.title} for {voyage.lane.to.title}"
    :at_sea(voyage) if voyage.storm > 0 => "In a storm, bound for {voyage.lane.to.title}"
    :at_sea(voyage) => "At sea, bound for {voyage.lane.to.title}"
  }
}

fn believed_plan(plan: Plan, day: Day) -> Text {
  match plan {
    :unmade => "there's no plan yet"
    :called_off(letter) => "{letter.meeting.port.title} is off"
    :standing(letter) if letter.meeting.day < day => "overdue at {letter.meeting.port.title}"
    :standing(letter) => "meet at {words.rendezvous(letter.meeting)}"
  }
}

// Returns what neither traveler could see on this day, with the most striking thing first.
pub fn remarks(page: Page) -> List<Text> {
  var lines = List<Text>()
  if are_on_one_lane(page) {
    lines.push("Your ships are on the same lane, and neither of you knows it.")
  }

  lines.push(agreement(meeting_of(page.you), meeting_of(page.partner)))
  lines.append(sendings_on(page))

  at_sea = page.envelopes.filter(envelope => envelope.trip.is_at_sea(page.day))
  if Who.all.all(who => at_sea.any(envelope => envelope.letter.writer == who)) {
    lines.push("Your letters are crossing at sea.")
  }

  waiting = page.envelopes.filter(envelope => envelope.trip.lands <= page.day)
  if not waiting.is_empty() { lines.push(unread(waiting)) }
  lines
}

fn are_on_one_lane(page: Page) -> Bool {
  (:at_sea(yours), :at_sea(theirs)) = (page.you.place, page.partner.place) else return false
  Set.of([yours.lane.from, yours.lane.to]) == Set.of([theirs.lane.from, theirs.lane.to])
}

fn meeting_of(me: Traveler) -> Meeting? {
  if me.plan() is :standing(plan) { plan.meeting } else { none }
}

fn agreement(yours: Meeting?, theirs: Meeting?) -> Text {
  match (yours, theirs) {
    (none, none) => "Neither of you has a plan."
    (some(mine), none) => "Only you are counting on {mine.port.title}."
    (none, some(other)) => "Only {partner_name} is counting on {other.port.title}."
    (some(mine), some(other)) if mine.port != other.port =>
      "You're counting on {mine.port.title}, but {partner_name} is counting on {other.port.title}."
    (some(mine), some(other)) if mine.day != other.day =>
      "You agree on {mine.port.title}, but not on the day."
    (some(mine), some(_)) => "You agree on {words.rendezvous(mine)}."
  }
}

// Letters that are sent on together share a line.
fn sendings_on(page: Page) -> List<Text> {
  sent_on =
    page.envelopes.filter(each => not each.sent_on_by.is_empty() and each.trip.left == page.day)
  bags = sent_on.group_by(each => (each.letter.writer, each.trip.from, each.trip.to))
  bags.map(((writer, from, to), bag) => {
    noun = if bag.size == 1 { "letter" } else { "mail" }
    dates = words.dates(bag.map(envelope => envelope.letter))
    "{from.title} sends {words.whose(writer)} {noun} of {dates} on to {to.title}."
  })
}

fn unread(waiting: [Envelope]) -> Text {
  ports = Set.of(waiting.map(envelope => envelope.trip.to)).map(port => port.title)
  places = if ports.size > max_named_ports { "{ports.size} ports" } else { ports.join(", ") }
  "{waiting.size.with_noun("letter lies", "letters lie")} unread at {places}."
}

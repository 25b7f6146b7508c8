// The game's sentences.
import ./chart { Lane, Port }
import ./letters { Card, Day, Letter, Meeting, Plan, Who }
import ./luck
import ./post { Address }
import ./traveler { AddressChoice, Reach, Traveler, Voyage }

pub const title = "Letters That Cross at Sea"
pub const partner_name = "Robin"

fn days(count: Int) -> Text { count.with_noun("day", "days") }

pub fn whereabouts(you: Traveler, today: Day) -> Text {
  place(you) + if today == luck.payday { " You draw a new ticket." } else { "" }
}

fn place(you: Traveler) -> Text {
  match you.place {
    :ashore(port) => "You're at {port.title}."
    :at_sea(voyage) =>
      "At sea until day {voyage.lands()}, for {voyage.lane.to.title}." + storm_report(voyage)
  }
}

fn storm_report(voyage: Voyage) -> Text {
  if voyage.storm == 0 { "" } else { " A storm adds {days(voyage.storm)}!" }
}

fn leg(lane: Lane) -> Text { "{lane.line.suit} {lane.to.title}" }

// Says how and when your tickets could take you to a port.
pub fn course(you: Traveler, port: Port, today: Day) -> Text {
  route = you.route_to(port) else return "Your tickets don't reach {port.title}."
  if route.legs.is_empty() { return "You need no ticket for {port.title}." }
  arrival = you.arrival(port, today) else panic("a route has no arrival")
  "You can be at {port.title} on day {arrival}, by {route.legs.map(lane => leg(lane)).join(", ")}."
}

// Says what will become of your mail if you sail from here.
pub fn next_address(choice: AddressChoice) -> Text {
  match choice {
    :next_port => "Your mail will go to your next port."
    :send_to(port) => "Your mail will go to {port.title}."
    :hold => "Your mail will be held here."
  }
}

pub fn addresses(you: Traveler) -> Text {
  if you.addresses.is_empty() { return "You have no forwarding addresses." }
  "Your addresses: {you.addresses.map(address => from_and_to(address)).join(", ")}."
}

pub fn from_and_to(address: Address) -> Text { "{address.from.title} to {address.to.title}" }

const reach_is_unknown = "You don't know yet where {partner_name} can go."

pub fn partners_reach(you: Traveler) -> Text {
  Reach { day, ports } = you.sweethearts_reach() else return reach_is_unknown
  "On day {day}, {partner_name} could reach {series(ports.map(port => "{port.title}"))}."
}

pub fn whether_partner_reaches(you: Traveler, port: Port) -> Text {
  Reach { day, ports } = you.sweethearts_reach() else return reach_is_unknown
  verb = if ports.has(port) { "could" } else { "couldn't" }
  "On day {day}, {partner_name} {verb} reach {port.title}."
}

pub fn name(who: Who) -> Str {
  if who is :you { "You" } else { partner_name }
}

pub fn whose(who: Who) -> Text {
  if who is :you { "your" } else { "{partner_name}'s" }
}

pub fn rendezvous(meeting: Meeting) -> Text { "{meeting.port.title} by day {meeting.day}" }

pub fn gist(letter: Letter) -> Text { "{letter.card.title}: {rendezvous(letter.meeting)}" }

const endearments: List<Text> = [
  "I have worn your picture soft with looking.",
  "Every sail on the horizon looks like yours.",
  "The gulls here are rude, and the tea is worse.",
  "I have so much to tell you that won't fit on a card.",
  "The postmaster has begun to pity me.",
  "It rains, and I keep turning to say so to you.",
  "I bought two oranges, out of habit.",
]

// Returns a letter as its writer would put it.
pub fn prose(letter: Letter) -> Text {
  (meeting, postmark) = (rendezvous(letter.meeting), letter.from.title)
  business = match letter.card {
    :promise => "I will be at {meeting}. Come to me there, or write."
    :ask => "could you be at {meeting}? Answer me at {postmark}."
    :cancel => "I can't be at {meeting}, so don't go. Write to {postmark}."
  }

  flourish = letter.written + Int(letter.from) + Int(letter.meeting.port)
  "Dearest, {business} {endearments[flourish % endearments.size]}"
}

// Joins some items as a sentence would, as in "1, 4 and 5".
fn series(items: [Text]) -> Text {
  last = items.size - 1
  if last == 0 { items[0] } else { "{items[..last].join(", ")} and {items[last]}" }
}

// Says when some letters were written, as in "days 1, 4 and 5".
pub fn dates(bundle: [Letter]) -> Text {
  written = bundle.map(letter => letter.written).sorted().map(day => "{day}")
  "{if bundle.size == 1 { "day" } else { "days" }} {series(written)}"
}

// If more ports than this have sent a letter on, they're counted instead of named.
const max_named_senders = 3

pub fn sent_on_by(ports: [Port]) -> Text {
  if ports.size > max_named_senders { return "Sent on {ports.size} times." }
  "Sent on by {series(ports.map(port => "{port.title}"))}."
}

// Says what a letter that you've just collected does to the plan.
pub fn verdict(letter: Letter, plan: Plan) -> Text {
  match plan {
    :unmade => "You know of no such plan. Its letter must be somewhere else."
    :standing(newest) if newest == letter => "This is the newest plan that you know of."
    :called_off(newest) if newest.meeting == letter.meeting => "That meeting is off."
    :standing(_) if letter.card is :cancel => "That doesn't call off the newest plan."
    :called_off(_) if letter.card is :cancel => "There was already no plan."
    :standing(newest) | :called_off(newest) =>
      "Old news: {whose(newest.writer)} letter of day {newest.written} overrules it."
  }
}

pub fn plan_summary(plan: Plan, today: Day) -> Text {
  match plan {
    :unmade => "No plan yet."
    :called_off(newest) => "No plan: {rendezvous(newest.meeting)} is off."
    :standing(newest) if newest.meeting.day < today => "The plan was {rendezvous(newest.meeting)}."
    :standing(newest) => "The plan is {rendezvous(newest.meeting)}."
  }
}

// Says whether your tickets could get you to a meeting.
pub fn prospects(you: Traveler, meeting: Meeting, today: Day) -> Text {
  if you.port() == meeting.port { return "You're there." }
  arrival = you.arrival(meeting.port, today) else return "Your tickets don't reach it."
  if arrival > meeting.day {
    "You can't be there until day {arrival}."
  } else {
    "You can be there on day {arrival}."
  }
}

pub fn card_effect(card: Card) -> Text {
  match card {
    :promise =>
      "A promise needs no answer. If {partner_name} does write, it's to the meeting's port."
    :ask => "An ask calls for an answer, which {partner_name} mails to the port you're in now."
    :cancel =>
      "A cancel calls for a new plan, which {partner_name} mails to the port you're in now."
  }
}

// The computer's player. It's given one Traveler and the date, and can't see the rest of the game.
import ./chart { Port }
import ./letters { Card, Day, Letter, Meeting, last_day }
import ./post
import ./traveler { Draft, Traveler }

// The days that a proposal allows for storms and fog.
const slack = 2

// Returns the letter to mail today, if there's reason to write.
pub fn next_letter(me: Traveler, today: Day) -> Draft? uses nothing {
  // It never writes over the newest plan if it can keep it. At most it promises to come.
  claim if me.plan() is :standing(plan) and me.can_keep(plan.meeting, today) {
    if result is some(draft) { draft.card is :promise and draft.meeting == plan.meeting }
  }

  // It doesn't leave an ask unanswered if it can come, or a meeting standing if it can't, so long
  // as it's free to play the card.
  claim if me.plan() is :standing(plan) and today < plan.meeting.day {
    if me.can_keep(plan.meeting, today) {
      is_asked = plan.writer != me.who and plan.card is :ask
      (result is not none) == (is_asked and me.card_refusal(:promise, today) is none)
    } else {
      result is not none or me.card_refusal(:cancel, today) is not none
    }
  }

  // Being late is no reason to leave its sweetheart waiting. Until it gets to the plan's port, it
  // keeps to that port if the tickets reach it before the game ends, and it's free to say when.
  claim if me.plan() is :standing(plan) and me.port() != plan.meeting.port {
    can_come = me.can_keep(Meeting { port: plan.meeting.port, day: last_day }, today)
    if today < last_day and can_come and me.card_refusal(:promise, today) is none {
      match result {
        none => me.can_keep(plan.meeting, today)
        some(draft) => draft.card is :promise and draft.meeting.port == plan.meeting.port
      }
    }
  }

  // It never sends its sweetheart to a meeting that it couldn't make in clear weather.
  claim if result is some(draft) and draft.card is not :cancel { me.can_keep(draft.meeting, today) }

  // Nor does it propose one that its sweetheart would miss even if all went well.
  claim if result is some(draft) and me.port() is some(here) and is_proposal(me, draft, today) {
    soonest_arrival(here, draft.to, draft.meeting.port, today) <= draft.meeting.day
  }

  // With no meeting to look forward to, it proposes one if it has a card and both could get there.
  claim if me.port() is some(here) and (me.plan() is not :standing(_) or is_stood_up(me, today)) {
    has_card = me.card_refusal(:promise, today) is none or me.card_refusal(:ask, today) is none
    has_port = any port in Port.all {
      me.can_keep(Meeting { port, day: last_day }, today)
        and soonest_arrival(here, me.belief().reply_port, port, today) <= last_day
    }

    (result is some(draft) and is_proposal(me, draft, today)) == (has_card and has_port)
  }

  // It cancels only the plan that stands.
  claim if result is some(draft) and draft.card is :cancel {
    me.plan() is :standing(plan) and draft.meeting == plan.meeting
  }

  claim if result is some(draft) { me.may_write(draft, today) }

  here = try me.port()
  if today == last_day { return none }
  :standing(plan) = me.plan() else return proposal(me, here, today)
  if me.can_keep(plan.meeting, today) { return acceptance(me, plan, today) }

  // It's at the right port, and the day has gone by with no sign of its sweetheart.
  if here == plan.meeting.port and plan.meeting.day < today { return proposal(me, here, today) }
  postponement(me, plan, today) else apology(me, plan, today) else proposal(me, here, today)
}

// It's at the plan's port, and the day has gone by.
spec fn is_stood_up(me: Traveler, today: Day) -> Bool {
  me.plan() is :standing(plan)
    and me.place == :ashore(plan.meeting.port)
    and plan.meeting.day < today
}

// Every promise or ask is a proposal, except a promise to come to the port that's already planned.
spec fn is_proposal(me: Traveler, draft: Draft, today: Day) -> Bool {
  is_planned = me.plan() is :standing(plan) and plan.meeting.port == draft.meeting.port
  draft.card is :ask or (draft.card is :promise and (not is_planned or is_stood_up(me, today)))
}

// The first day that someone waiting at `reply_port` could be at `port`, after reading a letter
// that's mailed from `here` today. They have every ticket, and there's no fog or storm.
spec fn soonest_arrival(here: Port, reply_port: Port, port: Port, today: Day) -> Int {
  today + post.mail_days(here, reply_port) + chart.distance(reply_port, port)
}

// Returns the neighboring port to sail for today, or none to stay.
pub fn next_port(me: Traveler, today: Day) -> Port? uses nothing {
  // It sails only for the most recently written plan that it knows of, and not if that's off.
  claim if result is some(port) {
    me.plan() is :standing(plan)
      and me.route_to(plan.meeting.port) is some(route)
      and route.legs.size > 0
      and route.legs[0].to == port
  }

  // It doesn't dawdle in port if it has the tickets, whoever made the plan. It stays only for the
  // answer to its own ask, and only while it could leave tomorrow and still be a day early.
  claim if me.place is :ashore(_) and me.plan() is :standing(plan) {
    if me.route_to(plan.meeting.port) is some(route) {
      is_own_ask = plan.writer == me.who and plan.card is :ask
      can_wait = is_own_ask and today + 1 + route.days() <= plan.meeting.day - 1
      (result is none) == (route.legs.is_empty() or can_wait)
    }
  }

  claim if result is some(port) { me.may_board(port) }

  if me.place is :at_sea(_) { return none }
  :standing(plan) = me.plan() else return none
  route = try me.route_to(plan.meeting.port)

  // Having asked, it waits for the answer for as long as it safely can, and then goes in hope.
  is_asking = plan.writer == me.who and plan.card is :ask
  if is_asking and today + route.days() + 1 < plan.meeting.day { return none }
  route.legs.first()?.to
}

fn can_play(me: Traveler, card: Card, today: Day) -> Bool { me.card_refusal(card, today) is none }

// An ask is answered with a promise. A promise needs no answer.
fn acceptance(me: Traveler, plan: Letter, today: Day) -> Draft? {
  is_asked = plan.writer != me.who and plan.card is :ask and plan.meeting.day > today
  if not is_asked or not can_play(me, :promise, today) { return none }
  Draft { card: :promise, meeting: plan.meeting, to: me.belief().reply_port }
}

// If the tickets reach the port but not in time, it promises the same port on a later day.
fn postponement(me: Traveler, plan: Letter, today: Day) -> Draft? {
  arrival = try me.arrival(plan.meeting.port, today)
  if arrival > last_day or not can_play(me, :promise, today) { return none }
  meeting = Meeting { port: plan.meeting.port, day: day_with_slack(arrival) }
  Draft { card: :promise, meeting, to: me.belief().reply_port }
}

// Once a meeting's day has come, it's too late to call it off.
fn apology(me: Traveler, plan: Letter, today: Day) -> Draft? {
  if plan.meeting.day <= today or not can_play(me, :cancel, today) { return none }
  Draft { card: :cancel, meeting: plan.meeting, to: me.belief().reply_port }
}

// A port that it could propose, with the days that each would take to sail there. The sweetheart
// is taken to have every ticket, and to set out as soon as the letter lands.
data Venue { port: Port, my_days: Int, their_days: Int, their_arrival: Int }

fn proposal(me: Traveler, here: Port, today: Day) -> Draft? {
  reply_port = me.belief().reply_port
  mail_days = post.mail_days(here, reply_port)
  venues = Port.all.filter_map(port => venue_at(me, port, reply_port, mail_days, today))
  venue = try best_venue(me, venues, today)
  card = try proposal_card(me, venue, venues, today)
  day = proposal_day(venue, card, mail_days, today)
  Draft { card, meeting: Meeting { port: venue.port, day }, to: reply_port }
}

// Returns none unless both could be at this port by the last day.
fn venue_at(me: Traveler, port: Port, reply_port: Port, mail_days: Int, today: Day) -> Venue? {
  their_days = chart.distance(reply_port, port)
  their_arrival = today + mail_days + their_days
  if their_arrival > last_day { return none }
  my_days = (try me.route_to(port)).days()
  if today + my_days > last_day { return none }
  Venue { port, my_days, their_days, their_arrival }
}

// The first proposal splits the distance. Later ones go as far as they can, since the sweetheart's
// tickets may be spent by then, but a port that has fallen through comes last.
fn best_venue(me: Traveler, venues: [Venue], today: Day) -> Venue? {
  if me.letters().is_empty() {
    venues.min_by(each => (max(each.my_days, each.their_days), each.their_days))
  } else {
    venues.min_by(each => (has_fallen_through(me, each.port, today), each.their_days, each.my_days))
  }
}

// Whether the sweetheart has called off a meeting at this port, or never came to one proposed
// there.
fn has_fallen_through(me: Traveler, port: Port, today: Day) -> Bool {
  me.news().any(letter => letter.card is :cancel and letter.meeting.port == port)
    or me.sent.any(letter => {
      letter.card is not :cancel and letter.meeting.port == port and letter.meeting.day < today
    })
}

// It's worth waiting for an answer only with tickets that could suit a different one.
fn proposal_card(me: Traveler, venue: Venue, venues: [Venue], today: Day) -> Card? {
  has_alternative =
    venues.any(other => other.port != venue.port and other.their_days <= venue.their_days)
  preferred: [Card; 2] = if has_alternative { [:ask, :promise] } else { [:promise, :ask] }
  preferred.first_where(card => can_play(me, card, today))
}

// For an ask, it allows for waiting in port until the answer comes.
fn proposal_day(venue: Venue, card: Card, mail_days: Int, today: Day) -> Day {
  answer_days = if card is :ask { 2 * mail_days } else { 0 }
  my_arrival = today + answer_days + venue.my_days
  day_with_slack(max(my_arrival, venue.their_arrival))
}

// No meeting can be later than the last sailing, so one near it gets less slack.
fn day_with_slack(arrival: Int) -> Day { min(arrival + slack, last_day) }

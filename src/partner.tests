import ./chart { Line }
import ./samples { direct, draft_for, letter_by }

// With these, Lorne is four days from Gannet, and Haven is out of reach.
const tickets: List<Line> = [:amber, :jade, :jade]

fn at_lorne(hand: [Line], received: [Letter]) -> Traveler {
  var me = Traveler.new(:partner, :lorne, :alder, hand)
  me.receive(direct(received))
  me
}

test "with one good port, it promises and sets out" {
  var me = at_lorne([:amber, :jade], [])
  draft = next_letter(me, 1) else panic("it didn't write")
  expect draft == draft_for(:promise, :gannet, 10, :alder)
  _ = me.write(draft, 1)
  expect next_port(me, 1) == :jasper
}

test "with a choice of ports, it asks, waits for the answer, and at last goes in hope" {
  var me = at_lorne([:amber, :jade, :coral], [])
  draft = next_letter(me, 1) else panic("it didn't write")
  expect draft.card is :ask and draft.meeting.day == 13
  _ = me.write(draft, 1)
  expect next_letter(me, 7) is none and next_port(me, 7) is none
  expect next_port(me, 8) is not none
}

test "it answers an ask with a promise, and keeps a promise without a word" {
  asked = at_lorne(tickets, [letter_by(:you, 1, :ask, :gannet, 10)])
  expect next_letter(asked, 4) == draft_for(:promise, :gannet, 10, :alder)
  promised = at_lorne(tickets, [letter_by(:you, 1, :promise, :gannet, 10)])
  expect next_letter(promised, 4) is none and next_port(promised, 4) == :jasper
}

test "having promised to come, it sets out the same day" {
  var me = at_lorne(tickets, [letter_by(:you, 1, :ask, :gannet, 16)])
  _ = me.write(next_letter(me, 4) else panic("it didn't answer"), 4)
  expect next_port(me, 4) == :jasper
}

test "it writes to the port that your latest letter gave, though an older one came after it" {
  me = at_lorne(tickets, [
    Letter { ..letter_by(:you, 3, :ask, :gannet, 14), from: :dunlin },
    letter_by(:you, 1, :promise, :haven, 9),
  ])
  expect next_letter(me, 6) == draft_for(:promise, :gannet, 14, :dunlin)
}

test "it puts off a meeting that it would be late for" {
  me = at_lorne(tickets, [letter_by(:you, 1, :promise, :gannet, 7)])
  expect next_letter(me, 4) == draft_for(:promise, :gannet, 10, :gannet)
}

test "it puts off a meeting whose day has come, if it hasn't got there yet" {
  me = at_lorne(tickets, [letter_by(:you, 1, :ask, :jasper, each(2, 4))])
  expect next_letter(me, 4) == draft_for(:promise, :jasper, 8, :alder)
}

test "it proposes afresh if it has waited out the day, or can't reach a meeting that's due" {
  (port, day) = each((Port.lorne, 3), (Port.haven, 4))
  me = at_lorne(tickets, [letter_by(:you, 1, :ask, port, day)])
  expect next_letter(me, 4) == draft_for(:promise, :gannet, 13, :alder)
}

test "it cancels a meeting that's out of reach, stays put, and proposes another next day" {
  var me = at_lorne(tickets, [letter_by(:you, 1, :promise, :haven, 12)])
  expect next_letter(me, 4) == draft_for(:cancel, :haven, 12, :haven)
  _ = me.write(draft_for(:cancel, :haven, 12, :haven), 4)
  expect next_port(me, 4) is none
  expect next_letter(me, 5) is some(draft) and draft.meeting.port == :gannet and draft.to == :haven
}

test "it doesn't go to a port that you've called off, or propose it again" {
  me = at_lorne(tickets, [
    letter_by(:you, 2, :cancel, :gannet, 12),
    letter_by(:you, 1, :promise, :gannet, 12),
  ])
  expect next_port(me, 5) is none
  expect next_letter(me, 5) is some(draft) and draft.meeting.port != :gannet
}

test "a missed meeting's port has fallen through only if it wrote of that meeting too" {
  var me = at_lorne(tickets, [letter_by(:you, 1, :promise, :lorne, 3)])
  expect next_letter(me, 4)?.meeting.port == :lorne
  _ = me.write(draft_for(:promise, :lorne, 3, :lorne), 2)
  expect next_letter(me, 4)?.meeting.port == :marram
}

test "it sails for your later plan, even if the earlier one came last" {
  older = letter_by(:you, 1, :promise, :jasper, 12)
  newer = letter_by(:you, 2, :promise, :marram, 12)
  expect next_port(at_lorne(tickets, [older]), 5) == :jasper
  expect next_port(at_lorne(tickets, [older, newer]), 5) == :marram
  expect next_port(at_lorne(tickets, [newer, older]), 5) == :marram
}

// A letter takes three days from Lorne to Alder. From there, Gannet is four days and Jasper is six.
test "it proposes a port until it's too far" {
  expect next_letter(at_lorne(tickets, []), 10) == draft_for(:promise, :gannet, 17, :alder)
  expect next_letter(at_lorne(tickets, []), 11) is none
}

test "it accepts or puts off your meeting, however far that is from where it writes to you" {
  (due, promised) = each((16, 16), (12, 17))
  asked = at_lorne(tickets, [letter_by(:you, 1, :ask, :jasper, due)])
  expect next_letter(asked, 14) == draft_for(:promise, :jasper, promised, :alder)
}

test "with nothing near enough, it still cancels, and still heads for a plan as if out of cards" {
  out_of_reach = at_lorne(tickets, [letter_by(:you, 1, :ask, :haven, 16)])
  expect next_letter(out_of_reach, 14) == draft_for(:cancel, :haven, 16, :alder)
  overdue = at_lorne(tickets, [letter_by(:you, 1, :ask, :gannet, 12)])
  expect next_letter(overdue, 14) is none and next_port(overdue, 14) == :jasper
}

// A deal depends on the first proposal.
test "no port is too far on day 1" {
  for reply_port in Port.all {
    slowest_mail =
      Port.all.map(here => post.mail_days(here, reply_port)).max() else panic("no ports")
    expect Port.all.all(port => 1 + slowest_mail + chart.distance(reply_port, port) <= last_day)
  }
}

type Hand = List<Line> where it.size <= 6

// Each draft is written on a day of its own.
test "the order of arrival changes nothing, and its choices are legal" (
  hand: Hand,
  drafts: [Draft; 4],
  today: Day,
) {
  received = List.filled_by(min(drafts.size, today - 1), index => {
    Draft { card, meeting, to } = drafts[index]
    Letter { writer: :you, written: index + 1, card, meeting, from: to, to: :lorne }
  })

  var me = at_lorne(hand, received)
  reversed = at_lorne(hand, received.reversed())
  expect next_letter(me, today) == next_letter(reversed, today)
  expect next_port(me, today) == next_port(reversed, today)

  if next_letter(me, today) is some(draft) {
    expect draft.card is :cancel or me.can_keep(draft.meeting, today)
    _ = me.write(draft, today)
  }

  if next_port(me, today) is some(port) { me.board(port, today, 0) }
}

// Whole games that show which plan your partner follows, and that it doesn't peek.
import ./chart { Line, Port }
import ./game { Game, game_between, partner_of, with_you }
import ./letters { Card, Meeting, last_day }
import ./luck
import ./moves { Move, play }
import ./partner
import ./samples { draft_for }
import ./traveler { Draft, Traveler }

test "your partner turns to your plan on the day that it reads it, and you meet there" {
  var game = game_between(
    1,
    Traveler.new(:you, :alder, :lorne, [:jade, :jade]),
    Traveler.new(:partner, :lorne, :alder, [:amber, :jade, :coral]),
  )

  game.mail(draft_for(:promise, :haven, 15, :lorne))

  while partner_of(game).received.is_empty() { game.end_day(none) }
  expect game.today >= 4 and partner_of(game).port() == :lorne
  while game.ending() is none { game.end_day(partner.next_port(game.you, game.today)) }
  expect game.ending() == :met(:haven)
}

test "when fog holds up your first letter, your partner keeps to the second" {
  seed = List.filled_by(200, index => u32(index)).first_where(each_seed => {
    luck.fortune(each_seed, :you, 1).fog == 2 and luck.fortune(each_seed, :you, 2).fog == 0
  }) else panic("no deal has that weather")

  // With no tickets, your partner is at home for both.
  var game = game_between(
    seed,
    Traveler.new(:you, :alder, :lorne, []),
    Traveler.new(:partner, :lorne, :alder, []),
  )

  for port in [Port.haven, Port.lorne] {
    game.mail(draft_for(:promise, port, 15, :lorne))
    game.end_day(none)
  }

  while game.today < 7 { game.end_day(none) }
  expect partner_of(game).news() == game.you.sent.reversed()
  expect partner_of(game).plan() == :standing(game.you.sent[1])
}

test "when fog holds up your second letter, a plan that your partner makes meanwhile overrules it" {
  var game = Game.new(36)
  for (card, port) in [(Card.ask, Port.fulmar), (Card.promise, Port.haven)] {
    game.mail(draft_for(card, port, 14, :brine))
    game.end_day(none)
  }

  while game.today < 7 { game.end_day(none) }
  expect partner_of(game).news() == game.you.sent
  expect partner_of(game).can_keep(game.you.sent[1].meeting, game.today)
  :standing(plan) = partner_of(game).plan() else panic("your partner has no plan")
  expect plan.writer is :partner and plan.written == 5 and plan.meeting.port == :gannet
}

// You ask for Haven by day 10, and your partner promises to come. Storms then keep it at sea until
// day 11, when it lands at Gannet, a day's sail away.
test "your partner still comes to where you're waiting if storms make it miss the day" {
  var game = Game.new(601)
  game.mail(draft_for(:ask, :haven, 10, :lorne))
  while game.today < 11 { game.end_day(partner.next_port(game.you, game.today)) }
  expect game.you.port() == :haven and partner_of(game).port() == :gannet
  while game.ending() is none { game.end_day(none) }
  expect game.ending() == :met(:haven)
}

type Hand = List<Line> where it.size <= 4

test "your tickets, travels and unread letters don't change what your partner does" (
  seed: u32,
  hand: Hand,
  moves: [Move],
) {
  dealt = Game.new(seed)
  you = Traveler.new(:you, dealt.partner.sweethearts_home, dealt.you.sweethearts_home, hand)
  quiet = play(dealt, [])
  busy = play(with_you(dealt, you), moves)

  // The last page is left out, since nobody moves on the day that the game ends.
  for index in 0..min(quiet.size, busy.size) - 1 {
    if not busy[index].partner.received.is_empty() { return }
    expect busy[index].partner == quiet[index].partner
  }
}

test "after your partner has read your letter, it still can't tell where you've gone" {
  var days_compared = 0
  for seed in 0..30 {
    var mailed = Game.new(u32(seed))
    meeting = Meeting { port: Port.all[seed % Port.all.size], day: 14 }
    mailed.mail(Draft { card: :promise, meeting, to: mailed.you.sweethearts_home })
    at_home = play(mailed, [])
    for turn in 0..4 {
      moves = List.filled_by(last_day, day => Move {
        draft: none,
        lane: u8(turn + day),
        address: Port.all.get(5 * turn + day),
      })

      away = play(mailed, moves)
      for index in 0..min(at_home.size, away.size) - 1 {
        expect away[index].partner == at_home[index].partner
        if not away[index].partner.received.is_empty() { days_compared += 1 }
      }
    }
  }

  expect days_compared > 500
}

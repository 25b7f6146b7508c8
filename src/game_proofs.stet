// Proofs about whole games. Nothing calls them.
part of game

// The partner doesn't peek. Take any two games in which it knows the same things and has the same
// luck, whatever your tickets, whereabouts, letters, moves and addresses are in each. It does the
// same that day in both, and wakes up the same unless it's handed different letters.
pub fn partner_does_not_peek(
  take one: Game,
  take other: Game,
  moves: (Port?, Port?),
  choices: (AddressChoice, AddressChoice),
) -> Bool fails nothing {
  claim result

  if one.ending() is not none or other.ending() is not none { return true }
  today = one.today
  is_alike = one.partner == other.partner
    and other.today == today
    and luck.fortune(one.seed, :partner, today) == luck.fortune(other.seed, :partner, today)
    and luck.fortune(one.seed, :partner, today + 1) == luck.fortune(other.seed, :partner, today + 1)
  if not is_alike { return true }

  one.end_day(moves.0, choices.0) catch _ { return true }
  other.end_day(moves.1, choices.1) catch _ { return true }
  one.pages[today - 1].partner == other.pages[today - 1].partner
    and (one.partner == other.partner or one.partner.received != other.partner.received)
}

// In every game, the letters that either traveler holds are ones whose order can't matter.
pub proof fn nobody_holds_two_from_one_day(game: Game) {
  claim letters.is_one_a_day(game.you.sent + game.you.news())
  claim letters.is_one_a_day(game.partner.sent + game.partner.news())
}

// Had the partner's letters come in any other order, it would believe the same and sail the same.
pub proof fn partner_ignores_arrival_order(game: Game, shuffled: Traveler) {
  require is_permutation(game.partner.news(), shuffled.news())
  require shuffled.who == game.partner.who and shuffled.sent == game.partner.sent
  require shuffled.place == game.partner.place and shuffled.tickets == game.partner.tickets
  require shuffled.sweethearts_home == game.partner.sweethearts_home

  claim shuffled.belief() == game.partner.belief()
  claim partner.next_port(shuffled, game.today) == partner.next_port(game.partner, game.today)

  nobody_holds_two_from_one_day(game)
  letters.arrival_order_is_ignored(game.partner.letters(), shuffled.letters())
}

// You know where your partner could go, and when, just by the most recently written letter that
// you've read. Your partner is never told where you can.
pub proof fn reach_is_told_only_to_you(game: Game) {
  claim match game.you.sweethearts_reach() {
    none => game.you.received.is_empty()
    some(reach) => any latest in game.you.news() {
      latest.reach == reach.ports
        and latest.written == reach.day
        and game.partner.sent.has(latest)
        and every other in game.you.news() { other.written <= latest.written }
    }
  }

  claim every letter in game.partner.news() { letter.reach is none }
}

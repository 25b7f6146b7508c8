import ./moves { Move, is_met, play }
import ./samples { draft_for }

// Puts your traveler into another game, whose secrets they can't know.
pub fn with_you(game: Game, you: Traveler) -> Game { Game { ..game, you } }

// Replaces the first pages of a game's story with those of another.
pub fn with_past(game: Game, past: [Page]) -> Game {
  Game { ..game, pages: past + game.pages[past.size..] }
}

// Starts a game with these travelers, in the weather of deal `seed`.
pub fn game_between(seed: u32, you: Traveler, partner: Traveler) -> Game {
  Game { seed, you, partner, post: Post.new() }
}

pub fn partner_of(game: Game) -> Traveler { game.partner }

pub fn story_of(game: Game) -> List<Page> { game.story() else panic("the game hasn't ended") }

test "the game ends on the first day in one port, or else on the last day" (
  seed: u32,
  moves: [Move],
) {
  story = play(Game.new(seed), moves)
  for index, page in story {
    expect page.day == index + 1
    expect (index == story.size - 1) == (is_met(page) or page.day == last_day)
  }
}

test "fog delays both travelers' letters, by up to two days" {
  who = each(Who.all)
  var delays = Set<Int>()
  for seed in 0..30 {
    var game = Game.new(u32(seed))
    game.mail(draft_for(:ask, :haven, 9, :haven))
    game.end_day(none)
    for envelope in game.pages[0].envelopes.filter(mailed => mailed.letter.writer == who) {
      Letter { written, from, to, .. } = envelope.letter
      delays.add(envelope.trip.lands - written - post.mail_days(from, to))
    }
  }

  expect delays == Set.of([0, 1, 2])
}

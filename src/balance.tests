// Plays many deals in several styles, to check that writing is what wins. The player who writes
// borrows the partner's way of thinking.
import ./game { Game }
import ./partner

type Style = stays_home | never_writes | writes

const deals = 200

fn is_won(seed: u32, style: Style) -> Bool {
  var game = Game.new(seed)
  while game.ending() is none {
    if style is :writes and partner.next_letter(game.you, game.today) is some(draft) {
      game.mail(draft)
    }

    game.end_day(if style is :stays_home { none } else { partner.next_port(game.you, game.today) })
  }

  game.ending() is some(:met(_))
}

fn percent_won(style: Style) -> Int {
  var wins = 0
  for seed in 0..deals {
    if is_won(u32(seed), style) { wins += 1 }
  }

  100 * wins / deals
}

expect percent_won(:stays_home) < 5
expect 20 < percent_won(:never_writes) < 50
expect 70 < percent_won(:writes) < 95

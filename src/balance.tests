// Plays many deals with each computer player in your seat, to check that writing is what wins.
import ./app { App }
import ./players { Player, play_day }

const deals = 200

fn is_won(seed: u32, player: Player) -> Bool {
  var app = App.new(seed)
  while app.game.ending() is none { play_day(edit app, player) }
  app.game.ending() is some(:met(_))
}

fn percent_won(player: Player) -> Int {
  var wins = 0
  for seed in 0..deals {
    if is_won(u32(seed), player) { wins += 1 }
  }

  100 * wins / deals
}

expect percent_won(:stays_home) < 5
expect 20 < percent_won(:never_writes) < 50
expect 70 < percent_won(:writes) < 95

// Computer players that take your seat, for the tests that need many whole games. Whatever they
// write, and wherever they sail, is what your partner would choose in your place.
import ./app { App }
import ./partner

pub type Player = stays_home | never_writes | writes

// Plays to the next morning, and leaves any new letter open.
pub fn play_day(edit app: App, player: Player) {
  today = app.game.today
  if player is :writes and partner.next_letter(app.game.you, today) is some(draft) {
    app.finish_letter(draft)
  }

  sails_to = if player is :stays_home { none } else { partner.next_port(app.game.you, today) }
  app.end_day(sails_to, none)
}

// Plays a whole game from a list of your moves, with no screen, for several files' tests.
import random
import ./chart { Port }
import ./game { Game, Page, story_of }
import ./letters { Card, Meeting, Who, last_day }
import ./traveler { AddressChoice, Draft, Traveler }

// What you try on one day. `lane` picks among the lanes out of your port, and `address` is the port
// that you pick for your mail.
pub data Move { draft: Draft?, lane: u8?, address: Port? = none }

// Plays these moves, skipping any that's refused, and then waits for the game to end.
pub fn play(take start: Game, moves: [Move]) -> List<Page> {
  var game = start
  while game.ending() is none {
    expect game.story() is none
    move = moves.get(game.today - 1) else Move { draft: none, lane: none }
    if move.draft is some(draft) {
      game.mail(draft) catch _ {}
    }

    game.end_day(neighbor(game.you, move.lane), address_choice(game.you, move.address)) catch _ {
      game.end_day(none)
    }
  }

  story_of(game)
}

fn neighbor(you: Traveler, lane: u8?) -> Port? {
  lanes = chart.lanes_from(try you.port())
  lanes[(try lane) % lanes.size].to
}

fn address_choice(you: Traveler, picked: Port?) -> AddressChoice {
  (some(port), some(here)) = (picked, you.port()) else return :next_port
  AddressChoice.of_pick(port, here)
}

// You write and sail whenever you can.
pub fn busy_moves(seed: u32) -> List<Move> {
  var rng = random.new(seed)
  to = Game.new(seed).you.sweethearts_home
  List.filled_by(last_day, _ => {
    meeting = Meeting { port: Port.all[rng.below(Port.all.size)], day: last_day }
    draft = Draft { card: Card.all[rng.below(3)], meeting, to }

    // Half of the addresses are the usual ones.
    Move { draft, lane: u8(rng.below(256)), address: Port.all.get(rng.below(2 * Port.all.size)) }
  })
}

// A page is written after the ships are boarded, so this looks back to the morning.
pub fn morning_port(page: Page, who: Who) -> Port? {
  match page.traveler(who).place {
    :ashore(port) => port
    :at_sea(voyage) => if voyage.left == page.day { voyage.lane.from } else { none }
  }
}

pub fn is_met(page: Page) -> Bool {
  morning_port(page, :you) is some(port) and morning_port(page, :partner) == port
}

// Compares 400 whole games with a digest of how they went.
import codec
import sha256
import ./game { Game, Page }
import ./moves { Move, busy_moves, play }
import ./traveler { Traveler }

// Gives where a traveler is, what they've mailed, and what they've read.
fn log_entry(me: Traveler) -> Text {
  mailed = me.sent.map(letter => (letter.written, letter.card, letter.meeting, letter.to))
  collected = me.received.map(delivery => (delivery.letter.written, delivery.sent_on_by))
  "{me.place} {mailed} {collected}\n"
}

fn recorded_games() -> List<List<Page>> {
  List.filled_by(400, index => {
    seed = u32(index / 2)
    play(Game.new(seed), if index % 2 == 0 { List<Move>() } else { busy_moves(seed) })
  })
}

fn digest(pages: [Page]) -> Text {
  log = pages.map(page => log_entry(page.you) + log_entry(page.partner)).join("")
  codec.hex(sha256.sha256(log))
}

// Record the digest again only for a change that's meant to alter how games go.
test "the same deals and moves give the sailings, meetings and deliveries on record" {
  expect digest(recorded_games().flat_map(story => story))
    == "82a30be702bbb187c05ac9acf8992e3257ad707da65fc887551e4b32a3ea94c8"
}

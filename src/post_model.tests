// Compares whole games with a slow model of the post, which is written from the rules' words. It
// looks only at where the travelers were, and at the addresses that you chose.
import ./chart { Port }
import ./game { Game, Page }
import ./letters { Day, Letter, Who, last_day }
import ./luck
import ./moves { Move, busy_moves, is_met, morning_port, play }
import ./post { Delivery }
import ./story { remarks }
import ./traveler { Draft }

// Returns where a port sends a traveler's mail on a morning.
fn model_address(story: [Page], moves: [Move], who: Who, port: Port, day: Int) -> Port? {
  last_visit = try story[..day].last_where(page => morning_port(page, who) == port)
  if last_visit.day == day { return none }
  :at_sea(voyage) = last_visit.traveler(who).place else panic("they left without sailing")
  chosen = if who is :you { moves[last_visit.day - 1].address } else { none }
  if chosen == port { none } else { chosen else voyage.lane.to }
}

// Where a letter is, or is bound for, when it lands there, how it came, and whether it's read.
data Fate { port: Port, lands: Int, sent_on_by: List<Port> = [], is_read: Bool = false }

// Follows one letter to the end of a story.
fn model_fate(seed: u32, story: [Page], moves: [Move], letter: Letter) -> Fate {
  Letter { writer, written, from, to, .. } = letter
  var fate = Fate { port: to, lands: model_landing(seed, writer, from, to, written) }
  for page in story {
    if fate.lands <= page.day and morning_port(page, writer.other()) == fate.port {
      return Fate { ..fate, is_read: true }
    }

    if fate.lands != page.day or is_met(page) or page.day == last_day { continue }
    next = model_address(story, moves, writer.other(), fate.port, page.day) else continue
    fate.lands = model_landing(seed, writer, fate.port, next, page.day)
    fate.sent_on_by.push(fate.port)
    fate.port = next
  }

  fate
}

fn model_landing(seed: u32, writer: Who, from: Port, to: Port, day: Day) -> Int {
  day + max((chart.distance(from, to) + 2) / 3, 1) + luck.fortune(seed, writer, day).fog
}

// Whether the model has a letter of this writer's between two ports, on a story's last day.
fn model_has_letter_at_sea(seed: u32, story: [Page], moves: [Move], writer: Who) -> Bool {
  page = story[story.size - 1]
  page.traveler(writer).sent.any(letter => {
    fate = model_fate(seed, story, moves, letter)
    last_port = fate.sent_on_by.last() else letter.from
    fate.lands > page.day and last_port != fate.port
  })
}

// Returns how many letters were read at a port that they weren't mailed to.
fn compare_with_model(seed: u32, moves: [Move]) -> Int {
  story = play(Game.new(seed), moves)
  var read_elsewhere = List<Letter>()
  for page in story {
    read_by_now = page.you.news() + page.partner.news()
    found = read_by_now + page.envelopes.map(envelope => envelope.letter)
    sent = page.you.sent + page.partner.sent
    expect found.size == sent.size and sent.all(letter => found.has(letter))

    for letter in sent {
      fate = model_fate(seed, story[..page.day], moves, letter)
      delivery = Delivery { letter, sent_on_by: fate.sent_on_by }
      expect page.traveler(letter.writer.other()).received.has(delivery) == fate.is_read
      if page.envelopes.first_where(each => each.letter == letter) is some(envelope) {
        expect envelope.trip.to == fate.port and envelope.trip.lands == fate.lands
      } else {
        expect 3 * (page.day - letter.written) >= chart.distance(letter.from, letter.to)
        if fate.port != letter.to { read_elsewhere.push_unique(letter) }
      }
    }
  }

  read_elsewhere.size
}

test "each letter is in the post, or was read at its port after its trip" (
  seed: u32,
  moves: [Move],
) {
  _ = compare_with_model(seed, moves)
}

test "that holds in busy games too, where you write and sail whenever you can" {
  var read_elsewhere = 0
  for seed in 0..100 {
    read_elsewhere += compare_with_model(u32(seed), busy_moves(u32(seed)))
  }

  expect read_elsewhere > 100
}

test "letters are said to cross just when each of you has one between two ports" {
  var crossings = 0
  for index in 0..260 {
    // Your letters go to each port in turn, so some stay where they are and some are sent back.
    (seed, to) = (u32(index), Port.all[index % Port.all.size])
    moves = busy_moves(seed)
      .map(move => Move { ..move, draft: move.draft.map(each => Draft { ..each, to }) })
    story = play(Game.new(seed), moves)
    for page in story {
      is_crossing = Who.all.all(who => model_has_letter_at_sea(seed, story[..page.day], moves, who))
      expect remarks(page).has("Your letters are crossing at sea.") == is_crossing
      if is_crossing { crossings += 1 }
    }
  }

  expect crossings > 500
}

import codec
import random
import sha256
import ./samples { draft_for }
import ./story { remarks }

// Puts your traveler into another game, whose secrets they can't know.
pub fn with_you(game: Game, you: Traveler) -> Game { Game { ..game, you } }

// Replaces the first pages of a game's story with those of another.
pub fn with_past(game: Game, past: [Page]) -> Game {
  Game { ..game, pages: past + game.pages[past.size..] }
}

pub fn story_of(game: Game) -> List<Page> { game.story() else panic("the game hasn't ended") }

// What you try on one day. `lane` picks among the lanes out of your port, and `address` is the port
// that you pick for your mail.
data Move { draft: Draft?, lane: u8?, address: Port? = none }

// Plays these moves, skipping any that's refused, and then waits for the game to end.
fn play(take start: Game, moves: [Move]) -> List<Page> {
  var game = start
  while game.ending() is none {
    expect game.story() is none
    move = moves.get(game.today - 1) else Move { draft: none, lane: none }
    if move.draft is some(draft) {
      game.mail(draft) catch _ {}
    }

    game.end_day(neighbor(game.you, move.lane), address_choice(game.you, move.address)) catch _ {
      game.end_day(none)
    }
  }

  story_of(game)
}

fn neighbor(you: Traveler, lane: u8?) -> Port? {
  lanes = chart.lanes_from(try you.port())
  lanes[(try lane) % lanes.size].to
}

fn address_choice(you: Traveler, picked: Port?) -> AddressChoice {
  (some(port), some(here)) = (picked, you.port()) else return :next_port
  AddressChoice.of_pick(port, here)
}

// A page is written after the ships are boarded, so this looks back to the morning.
fn morning_port(page: Page, who: Who) -> Port? {
  match page.traveler(who).place {
    :ashore(port) => port
    :at_sea(voyage) => if voyage.left == page.day { voyage.lane.from } else { none }
  }
}

fn is_met(page: Page) -> Bool {
  morning_port(page, :you) is some(port) and morning_port(page, :partner) == port
}

test "the game ends on the first day in one port, or else on the last day" (
  seed: u32,
  moves: [Move],
) {
  story = play(Game.new(seed), moves)
  for index, page in story {
    expect page.day == index + 1
    expect (index == story.size - 1) == (is_met(page) or page.day == last_day)
  }
}

// A slow model of the post, from the rules' words. It looks only at where the travelers were, and
// at the addresses that you chose. This returns where a port sends a traveler's mail on a morning.
fn model_address(story: [Page], moves: [Move], who: Who, port: Port, day: Int) -> Port? {
  last_visit = try story[..day].last_where(page => morning_port(page, who) == port)
  if last_visit.day == day { return none }
  :at_sea(voyage) = last_visit.traveler(who).place else panic("they left without sailing")
  chosen = if who is :you { moves[last_visit.day - 1].address } else { none }
  if chosen == port { none } else { chosen else voyage.lane.to }
}

// Where a letter is, or is bound for, when it lands there, how it came, and whether it's read.
data Fate { port: Port, lands: Int, sent_on_by: List<Port> = [], is_read: Bool = false }

// Follows one letter to the end of a story.
fn model_fate(seed: u32, story: [Page], moves: [Move], letter: Letter) -> Fate {
  Letter { writer, written, from, to, .. } = letter
  var fate = Fate { port: to, lands: model_landing(seed, writer, from, to, written) }
  for page in story {
    if fate.lands <= page.day and morning_port(page, writer.other()) == fate.port {
      return Fate { ..fate, is_read: true }
    }

    if fate.lands != page.day or is_met(page) or page.day == last_day { continue }
    next = model_address(story, moves, writer.other(), fate.port, page.day) else continue
    fate.lands = model_landing(seed, writer, fate.port, next, page.day)
    fate.sent_on_by.push(fate.port)
    fate.port = next
  }

  fate
}

fn model_landing(seed: u32, writer: Who, from: Port, to: Port, day: Day) -> Int {
  day + max((chart.distance(from, to) + 2) / 3, 1) + luck.fortune(seed, writer, day).fog
}

// Returns how many letters were read at a port that they weren't mailed to.
fn compare_with_model(seed: u32, moves: [Move]) -> Int {
  story = play(Game.new(seed), moves)
  var read_elsewhere = List<Letter>()
  for page in story {
    read_by_now = page.you.news() + page.partner.news()
    found = read_by_now + page.envelopes.map(envelope => envelope.letter)
    sent = page.you.sent + page.partner.sent
    expect found.size == sent.size and sent.all(letter => found.has(letter))

    for letter in sent {
      fate = model_fate(seed, story[..page.day], moves, letter)
      delivery = post.Delivery { letter, sent_on_by: fate.sent_on_by }
      expect page.traveler(letter.writer.other()).received.has(delivery) == fate.is_read
      if page.envelopes.first_where(each => each.letter == letter) is some(envelope) {
        expect envelope.trip.to == fate.port and envelope.trip.lands == fate.lands
      } else {
        expect 3 * (page.day - letter.written) >= chart.distance(letter.from, letter.to)
        if fate.port != letter.to { read_elsewhere.push_unique(letter) }
      }
    }
  }

  read_elsewhere.size
}

test "each letter is in the post, or was read at its port after its trip" (
  seed: u32,
  moves: [Move],
) {
  _ = compare_with_model(seed, moves)
}

// You write and sail whenever you can.
fn busy_moves(seed: u32) -> List<Move> {
  var rng = random.new(seed)
  to = Game.new(seed).you.sweethearts_home
  List.filled_by(last_day, _ => {
    meeting = letters.Meeting { port: Port.all[rng.below(Port.all.size)], day: last_day }
    draft = Draft { card: letters.Card.all[rng.below(3)], meeting, to }

    // Half of the addresses are the usual ones.
    Move { draft, lane: u8(rng.below(256)), address: Port.all.get(rng.below(2 * Port.all.size)) }
  })
}

test "that holds in busy games too, where you write and sail whenever you can" {
  var read_elsewhere = 0
  for seed in 0..100 {
    read_elsewhere += compare_with_model(u32(seed), busy_moves(u32(seed)))
  }

  expect read_elsewhere > 100
}

// Whether the model has a letter of this writer's between two ports, on a story's last day.
fn model_has_letter_at_sea(seed: u32, story: [Page], moves: [Move], writer: Who) -> Bool {
  page = story[story.size - 1]
  page.traveler(writer).sent.any(letter => {
    fate = model_fate(seed, story, moves, letter)
    last_port = fate.sent_on_by.last() else letter.from
    fate.lands > page.day and last_port != fate.port
  })
}

test "letters are said to cross just when each of you has one between two ports" {
  var crossings = 0
  for index in 0..260 {
    // Your letters go to each port in turn, so some stay where they are and some are sent back.
    (seed, to) = (u32(index), Port.all[index % Port.all.size])
    moves = busy_moves(seed)
      .map(move => Move { ..move, draft: move.draft.map(each => Draft { ..each, to }) })
    story = play(Game.new(seed), moves)
    for page in story {
      is_crossing = Who.all.all(who => model_has_letter_at_sea(seed, story[..page.day], moves, who))
      expect remarks(page).has("Your letters are crossing at sea.") == is_crossing
      if is_crossing { crossings += 1 }
    }
  }

  expect crossings > 500
}

// Gives where a traveler is, what they've mailed, and what they've read.
fn log_entry(me: Traveler) -> Text {
  mailed = me.sent.map(letter => (letter.written, letter.card, letter.meeting, letter.to))
  collected = me.received.map(delivery => (delivery.letter.written, delivery.sent_on_by))
  "{me.place} {mailed} {collected}\n"
}

fn recorded_games() -> List<List<Page>> {
  List.filled_by(400, index => {
    seed = u32(index / 2)
    play(Game.new(seed), if index % 2 == 0 { List<Move>() } else { busy_moves(seed) })
  })
}

fn digest(pages: [Page]) -> Text {
  log = pages.map(page => log_entry(page.you) + log_entry(page.partner)).join("")
  codec.hex(sha256.sha256(log))
}

// Record the digest again only for a change that's meant to alter how games go.
test "the same deals and moves give the sailings, meetings and deliveries on record" {
  expect digest(recorded_games().flat_map(story => story))
    == "82a30be702bbb187c05ac9acf8992e3257ad707da65fc887551e4b32a3ea94c8"
}

test "fog delays both travelers' letters, by up to two days" {
  who = each(Who.all)
  var delays = Set<Int>()
  for seed in 0..30 {
    var game = Game.new(u32(seed))
    game.mail(draft_for(:ask, :haven, 9, :haven))
    game.end_day(none)
    for envelope in game.pages[0].envelopes.filter(mailed => mailed.letter.writer == who) {
      Letter { written, from, to, .. } = envelope.letter
      delays.add(envelope.trip.lands - written - post.mail_days(from, to))
    }
  }

  expect delays == Set.of([0, 1, 2])
}

test "when fog holds up your first letter, your partner keeps to the second" {
  seed = List.filled_by(200, index => u32(index)).first_where(each_seed => {
    luck.fortune(each_seed, :you, 1).fog == 2 and luck.fortune(each_seed, :you, 2).fog == 0
  }) else panic("no deal has that weather")

  // With no tickets, your partner is at home for both.
  var game = Game {
    seed,
    you: Traveler.new(:you, :alder, :lorne, []),
    partner: Traveler.new(:partner, :lorne, :alder, []),
    post: Post.new(),
  }

  for port in [Port.haven, Port.lorne] {
    game.mail(draft_for(:promise, port, 15, :lorne))
    game.end_day(none)
  }

  while game.today < 7 { game.end_day(none) }
  expect game.partner.news() == game.you.sent.reversed()
  expect game.partner.plan() == :standing(game.you.sent[1])
}

test "when fog holds up your second letter, a plan that your partner makes meanwhile overrules it" {
  var game = Game.new(36)
  for (card, port) in [(letters.Card.ask, Port.fulmar), (letters.Card.promise, Port.haven)] {
    game.mail(draft_for(card, port, 14, :brine))
    game.end_day(none)
  }

  while game.today < 7 { game.end_day(none) }
  expect game.partner.news() == game.you.sent
  expect game.partner.can_keep(game.you.sent[1].meeting, game.today)
  :standing(plan) = game.partner.plan() else panic("your partner has no plan")
  expect plan.writer is :partner and plan.written == 5 and plan.meeting.port == :gannet
}

type Hand = List<chart.Line> where it.size <= 4

test "your tickets, travels and unread letters don't change what your partner does" (
  seed: u32,
  hand: Hand,
  moves: [Move],
) {
  dealt = Game.new(seed)
  you = Traveler.new(:you, dealt.partner.sweethearts_home, dealt.you.sweethearts_home, hand)
  quiet = play(dealt, [])
  busy = play(Game { ..dealt, you }, moves)

  // The last page is left out, since nobody moves on the day that the game ends.
  for index in 0..min(quiet.size, busy.size) - 1 {
    if not busy[index].partner.received.is_empty() { return }
    expect busy[index].partner == quiet[index].partner
  }
}

test "after your partner has read your letter, it still can't tell where you've gone" {
  var days_compared = 0
  for seed in 0..30 {
    var mailed = Game.new(u32(seed))
    meeting = letters.Meeting { port: Port.all[seed % Port.all.size], day: 14 }
    mailed.mail(Draft { card: :promise, meeting, to: mailed.you.sweethearts_home })
    at_home = play(mailed, [])
    for turn in 0..4 {
      moves = List.filled_by(last_day, day => Move {
        draft: none,
        lane: u8(turn + day),
        address: Port.all.get(5 * turn + day),
      })

      away = play(mailed, moves)
      for index in 0..min(at_home.size, away.size) - 1 {
        expect away[index].partner == at_home[index].partner
        if not away[index].partner.received.is_empty() { days_compared += 1 }
      }
    }
  }

  expect days_compared > 500
}

test "your partner turns to your plan on the day that it reads it, and you meet there" {
  var game = Game {
    seed: 1,
    you: Traveler.new(:you, :alder, :lorne, [:jade, :jade]),
    partner: Traveler.new(:partner, :lorne, :alder, [:amber, :jade, :coral]),
    post: Post.new(),
  }

  game.mail(draft_for(:promise, :haven, 15, :lorne))

  while game.partner.received.is_empty() { game.end_day(none) }
  expect game.today >= 4 and game.partner.port() == :lorne
  while game.ending() is none { game.end_day(partner.next_port(game.you, game.today)) }
  expect game.ending() == :met(:haven)
}

// You ask for Haven by day 10, and your partner promises to come. Storms then keep it at sea until
// day 11, when it lands at Gannet, a day's sail away.
test "your partner still comes to where you're waiting if storms make it miss the day" {
  var game = Game.new(601)
  game.mail(draft_for(:ask, :haven, 10, :lorne))
  while game.today < 11 { game.end_day(partner.next_port(game.you, game.today)) }
  expect game.you.port() == :haven and game.partner.port() == :gannet
  while game.ending() is none { game.end_day(none) }
  expect game.ending() == :met(:haven)
}

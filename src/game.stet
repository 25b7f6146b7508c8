// The whole game, which only the ending may look at: both travelers, the post and the days gone by.
part game_proofs

import ./chart { Port }
import ./letters { Day, Letter, Who, last_day }
import ./luck
import ./partner
import ./post { Envelope, Fog, Post }
import ./rules { are_together, is_accounted_for, is_delivered, is_mailed, is_next_morning }
import ./traveler { AddressChoice, Draft, Traveler }

pub type Ending = met(Port) | missed

// How things stood on the evening of one day, once its letters were mailed and its ships boarded.
pub data Page { day: Day, you: Traveler, partner: Traveler, envelopes: List<Envelope> }

pub fn Page.traveler(self, who: Who) -> read Traveler {
  if who is :you { @you } else { @partner }
}

pub type Game {
  pub readonly seed: u32,
  pub readonly today: Day = 1,
  pub readonly you: Traveler,
  partner: Traveler,
  post: Post,
  pages: List<Page> = [],
}
  claim @you.who is :you and @partner.who is :partner
  claim @pages.size == @today - 1
  claim every index, page in @pages { page.day == index + 1 }

  // No letter is lost, forged or delivered twice.
  claim is_accounted_for(@you, @partner, @post.envelopes)
  claim is_accounted_for(@partner, @you, @post.envelopes)

pub fn Game.new(seed: u32) -> Game {
  claim result.you.received.is_empty() and result.partner.received.is_empty()
  claim result.today == 1 and result.seed == seed and result.post.envelopes.is_empty()

  (you, partner) = luck.deal(seed)
  Game { seed, you, partner, post: Post.new() }
}

pub fn Game.ending(self) -> Ending? {
  claim every port: Port {
    (result == :met(port)) == (@you.place == :ashore(port) and @partner.place == :ashore(port))
  }

  claim if result is not some(:met(_)) { (result is none) == (@today < last_day) }

  if @you.port() is some(port) and @partner.port() == port { return :met(port) }
  if @today == last_day { :missed } else { none }
}

// Returns a page for each day, but only once the game has ended.
pub fn Game.story(self) -> List<Page>? {
  claim (result is none) == (@ending() is none)
  claim if result is some(pages) {
    today = Page { day: @today, you: @you, partner: @partner, envelopes: @post.envelopes }
    pages == @pages + [today]
  }

  if @ending() is none { none } else { @pages + [@page()] }
}

fn Game.page(self) -> Page {
  Page { day: @today, you: @you, partner: @partner, envelopes: @post.envelopes }
}

// Yesterday's page.
spec fn Game.evening(self) -> Page { @pages.last() else @page() }

// Whether an envelope that nobody collected this morning is now as it should be.
spec fn Game.has_become(self, before: Envelope, now: Envelope) -> Bool {
  writer = before.letter.writer
  reader = if writer is :you { @partner } else { @you }
  if @ending() is none and rules.is_at_an_address(before, reader, @today) {
    rules.is_sent_on(before, now, reader, @today, luck.fortune(@seed, writer, @today).fog)
  } else {
    now == before
  }
}

// Mails one of your letters, which takes no time.
pub fn Game.mail(edit self, draft: Draft) {
  require @ending() is none
  claim @you.received == old @you.received and identical(@partner, old @partner)
  claim if fails { identical(self, old self) }
  claim succeeds == (old @you).may_write(draft, @today)
  claim identical(self, Game { ..old self, you: @you, post: @post })
  claim if succeeds { @you == rules.after_writing(old @you, draft, @today) }
  claim is_mailed(
    old @you,
    @you,
    old @post.envelopes,
    @post.envelopes,
    luck.fortune(@seed, :you, @today).fog,
  )

  letter = @you.write(draft, @today)
  @post.accept(letter, luck.fortune(@seed, :you, @today).fog)
}

// Sails for a neighboring port, or with none stays put or sails on. Then the next day begins.
pub fn Game.end_day(edit self, sails_to: Port?, address_choice: AddressChoice = :next_port) {
  require @ending() is none
  claim if fails { identical(self, old self) }
  claim fails == (sails_to is some(port) and not (old @you).may_board(port))
  claim @seed == old @seed and (fails or @today == old @today + 1)

  // The story gains a page for the day, and the earlier ones are never rewritten.
  claim if succeeds { @pages == old @pages + [@evening()] }

  // Each traveler does just what they chose to, in their own weather.
  claim if succeeds {
    storm = luck.fortune(@seed, :partner, old @today).storm
    @evening().partner == rules.after_partners_turn(old @partner, old @today, storm)
  }

  claim if succeeds {
    storm = luck.fortune(@seed, :you, old @today).storm
    @evening().you == rules.after_sailing(old @you, sails_to, old @today, storm, address_choice)
  }

  claim if succeeds {
    Page { partner, envelopes, .. } = @evening()
    fog = luck.fortune(@seed, :partner, old @today).fog
    is_mailed(old @partner, partner, old @post.envelopes, envelopes, fog)
  }

  claim if succeeds {
    is_next_morning(@evening().you, @you, @today, luck.fortune(@seed, :you, @today).ticket)
  }

  claim if succeeds {
    drawn = luck.fortune(@seed, :partner, @today).ticket
    is_next_morning(@evening().partner, @partner, @today, drawn)
  }

  claim if succeeds {
    evening = @evening().envelopes
    is_delivered(evening, old @you, @you, @today)
      and is_delivered(evening, old @partner, @partner, @today)
  }

  // Any other letter stays in the post, and moves on just if its reader's address says so.
  claim if succeeds {
    every envelope in old @post.envelopes { @evening().envelopes.has(envelope) }
  }

  claim if succeeds {
    every envelope in @evening().envelopes {
      are_together(envelope, @you, @today)
        or are_together(envelope, @partner, @today)
        or any now in @post.envelopes { @has_become(envelope, now) }
    }
  }

  claim if succeeds {
    every now in @post.envelopes {
      any envelope in @evening().envelopes { @has_become(envelope, now) }
    }
  }

  // While the game goes on, no letter is left behind at a port that has its reader's address.
  claim if succeeds and @ending() is none {
    every envelope in @post.envelopes {
      not rules.is_at_an_address(envelope, @you, @today)
        and not rules.is_at_an_address(envelope, @partner, @today)
    }
  }

  if sails_to is some(port) {
    @you.board(port, @today, luck.fortune(@seed, :you, @today).storm, address_choice)
  }

  play_partner(edit @partner, edit @post, @today, luck.fortune(@seed, :partner, @today))
  @pages.push(@page())

  @today += 1
  wake(edit @you, edit @post, @today, luck.fortune(@seed, :you, @today))
  wake(edit @partner, edit @post, @today, luck.fortune(@seed, :partner, @today))

  // This comes after the landings, which end addresses, and may end the game.
  spec uncollected = @post.envelopes
  if @ending() is none {
    send_letters_on(@you, edit @post, @today, luck.fortune(@seed, :partner, @today).fog)
    send_letters_on(@partner, edit @post, @today, luck.fortune(@seed, :you, @today).fog)
  }

  prove @post.envelopes.size == uncollected.size
  prove every index, envelope in uncollected { @has_become(envelope, @post.envelopes[index]) }
}

fn play_partner(edit me: Traveler, edit post: Post, today: Day, fortune: luck.Fortune) {
  claim me.who == old me.who and me.received == old me.received
  claim me == rules.after_partners_turn(old me, today, fortune.storm)
  claim is_mailed(old me, me, old post.envelopes, post.envelopes, fortune.fog)
  claim every envelope in old post.envelopes { post.envelopes.has(envelope) }

  if partner.next_letter(me, today) is some(draft) {
    letter = me.write(draft, today) catch e { panic("the partner's letter was refused: {e}") }
    post.accept(letter, fortune.fog)
  }

  if partner.next_port(me, today) is some(port) {
    me.board(port, today, fortune.storm) catch e { panic("the partner couldn't board: {e}") }
  }
}

fn wake(edit me: Traveler, edit post: Post, today: Day, fortune: luck.Fortune) {
  claim is_next_morning(old me, me, today, fortune.ticket)
  claim is_delivered(old post.envelopes, old me, me, today)
  claim every letter: Letter {
    me.news().count_of(letter) + rules.copies_in(post.envelopes, letter)
      == (old me).news().count_of(letter) + rules.copies_in(old post.envelopes, letter)
  }

  claim every letter: Letter {
    if letter.writer == me.who {
      me.news().count_of(letter) == (old me).news().count_of(letter)
    }
  }

  claim every envelope in post.envelopes { (old post.envelopes).has(envelope) }
  claim every envelope in old post.envelopes {
    post.envelopes.has(envelope) or are_together(envelope, me, today)
  }

  me.land_if_due(today)
  if fortune.ticket is some(line) { me.draw_ticket(line) }
  if me.port() is some(port) { me.receive(post.collect(me.who, port, today)) }
}

// `fog` is that of the other traveler, who wrote the letters.
fn send_letters_on(reader: Traveler, edit post: Post, today: Day, fog: Fog) {
  claim every letter: Letter {
    rules.copies_in(post.envelopes, letter) == rules.copies_in(old post.envelopes, letter)
  }

  claim post.envelopes.size == (old post.envelopes).size
  claim every index, before in old post.envelopes {
    if rules.is_at_an_address(before, reader, today) {
      rules.is_sent_on(before, post.envelopes[index], reader, today, fog)
    } else {
      post.envelopes[index] == before
    }
  }

  post.send_on(reader.who, reader.addresses, today, fog)
}

// The state of the interface, and what the player can do to it.
import ./chart { Port }
import ./form { Form }
import ./game { Game }
import ./traveler { AddressChoice, Draft, Refusal }

// Each mode has its own keys.
pub type Mode =
  | help
  | sailing
  | reading(index: Size)  // The index is a position among the letters that you've received.
  | writing(Form)
  | choosing_address(picked: Port)
  | postbag
  | ended
  | replay(index: Size, is_playing: Bool)

pub type App {
  pub readonly game: Game,
  pub mode: Mode = :sailing,
  // The port that you've plotted a course for.
  pub course: Port? = none,
  // This is for your next sailing only.
  pub readonly address_choice: AddressChoice = :next_port,
  // Why the last key did nothing, if it was refused.
  pub refusal: Refusal? = none,
  pub is_confirming_quit: Bool = false,
}
  // No port is asked to send mail on to itself.
  claim if @address_choice is :send_to(port) { @game.you.place is :ashore(here) and here != port }

// Deals are chosen from this many, so that their numbers are easy to pass on.
const random_deals = 1_000_000

pub fn random_deal() -> u32 { u32(Random.below(random_deals)) }

pub fn App.new(seed: u32) -> App { App { game: Game.new(seed) } }

pub fn App.choose_address(edit self, picked: Port) {
  claim @address_choice == if @game.you.place == :ashore(picked) { :hold } else { :send_to(picked) }

  here = @game.you.port() else panic("a traveler at sea is choosing an address")
  @address_choice = AddressChoice.of_pick(picked, here)
  @mode = :sailing
}

// Returns your choice of address, with the next port named if your course gives it.
pub fn App.next_address(self) -> AddressChoice {
  if @address_choice is :next_port and @next_port() is some(port) { return :send_to(port) }
  @address_choice
}

fn App.next_port(self) -> Port? {
  route = try @game.you.route_to(try @course)
  route.legs.first()?.to
}

// Boards the first ship on the way to a port, and keeps the course for the next leg.
pub fn App.sail_toward(edit self, port: Port) {
  route = @game.you.route_to(port) else fail Refusal.no_ticket
  @end_day(route.legs.first()?.to, port)
}

// Whether the right thing is showing for someone who has been shown `count` letters. No letter is
// skipped, and the ending comes as soon as there's none left to open.
spec fn App.is_next_after_reading(self, count: Int) -> Bool {
  has_unread = count < @game.you.received.size
  (@mode is :reading(index) and index == count) == has_unread
    and (@mode is :ended) == (not has_unread and @game.ending() is not none)
}

pub fn App.end_day(edit self, sails_to: Port?, course: Port?) {
  claim if succeeds { @is_next_after_reading(old @game.you.received.size) }

  // A choice of address lasts until you sail, and no longer.
  claim @address_choice
    == if succeeds and sails_to is not none { :next_port } else { old @address_choice }

  first_unread = @game.you.received.size
  @game.end_day(sails_to, @address_choice)
  if sails_to is not none { @address_choice = :next_port }
  has_news = first_unread < @game.you.received.size
  @course = if has_news or @game.you.port() == course { none } else { course }
  @read_from(first_unread)
}

// Opens the letter at `index`, or if they've all been read, goes on to the ending or the chart.
pub fn App.read_from(edit self, index: Size) {
  claim @is_next_after_reading(index)

  @mode = if index < @game.you.received.size {
    :reading(index)
  } else if @game.ending() is not none {
    :ended
  } else {
    :sailing
  }
}

// If you can keep the meeting that you've just promised, your course is set for it.
pub fn App.finish_letter(edit self, draft: Draft) {
  @game.mail(draft)
  is_going = draft.card is :promise and @game.you.can_keep(draft.meeting, @game.today)
  @course = if is_going { draft.meeting.port } else { none }
  @mode = :sailing
}

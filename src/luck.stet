// The deal, the weather and the tickets to come. Each follows from the seed, the traveler and the
// day alone, so nothing that one traveler does can show in the other's luck.
import random
import ./chart { Line, Port }
import ./letters { Day, Who }
import ./partner
import ./post { Fog }
import ./traveler { Storm, Traveler }

const hand_size = 3
const west_homes: List<Port> = [:alder, :brine]
const east_homes: List<Port> = [:lorne, :marram]

// Each traveler draws one more ticket on this morning.
pub const payday = 12

const storms: List<Storm> = [0, 0, 0, 0, 0, 0, 0, 1, 1, 2]
const fogs: List<Fog> = [0, 0, 0, 0, 0, 0, 1, 1, 2, 2]

pub data Fortune { storm: Storm, fog: Fog, ticket: Line? }

pub fn fortune(seed: u32, who: Who, day: Day) -> Fortune {
  claim (result.ticket is not none) == (day == payday)

  var rng = random.stream(seed, 2 * day + Int(who))
  Fortune {
    storm: pick(edit rng, storms),
    fog: pick(edit rng, fogs),
    ticket: if day == payday { pick(edit rng, Line.all) } else { none },
  }
}

// Returns you and your partner, on opposite shores, with hands that have some port in common. In
// three deals of four, your partner's first idea isn't one of those, so you'll have to write.
pub fn deal(seed: u32) -> (Traveler, Traveler) {
  var rng = random.stream(seed, 0)
  (west, east) = (pick(edit rng, west_homes), pick(edit rng, east_homes))
  (yours, theirs) = if rng.below(2) == 0 { (west, east) } else { (east, west) }
  is_easy = rng.below(4) == 0
  loop {
    you = Traveler.new(:you, yours, theirs, hand(edit rng))
    them = Traveler.new(:partner, theirs, yours, hand(edit rng))
    if have_port_in_common(you, them) and suits_first_idea(you, them) == is_easy {
      return (you, them)
    }
  }
}

fn have_port_in_common(you: Traveler, them: Traveler) -> Bool {
  Port.all.any(port => you.route_to(port) is not none and them.route_to(port) is not none)
}

fn suits_first_idea(you: Traveler, them: Traveler) -> Bool {
  partner.next_letter(them, 1) is some(draft) and you.can_keep(draft.meeting, 1)
}

fn hand(edit rng: random.Rng) -> List<Line> {
  List.filled_by(hand_size, _ => pick(edit rng, Line.all)).sorted_by(line => Int(line))
}

fn pick<T: Copy>(edit rng: random.Rng, choices: [T]) -> T {
  rng.choice(choices) else panic("there was nothing to pick from")
}

// The game's sentences.
import ./chart { Lane, Port }
import ./letters { Day }
import ./traveler { Traveler, Voyage }

pub const title = "Letters That Cross at Sea"
pub const partner_name = "Robin"

pub fn days(count: Int) -> Text { count.with_noun("day", "days") }

pub fn whereabouts(you: Traveler) -> Text {
  match you.place {
    :ashore(port) => "You're at {port.title}."
    :at_sea(voyage) => "You're at sea, and land at {voyage.lane.to.title} on day {voyage.lands()}."
      + storm_report(voyage)
  }
}

fn storm_report(voyage: Voyage) -> Text {
  if voyage.storm == 0 { "" } else { " A storm has cost you {days(voyage.storm)}!" }
}

fn leg(lane: Lane) -> Text { "{lane.line.suit} {lane.to.title}" }

// Says how and when your tickets could take you to a port.
pub fn course(you: Traveler, port: Port, today: Day) -> Text {
  route = you.route_to(port) else return "Your tickets don't reach {port.title}."
  if route.legs.is_empty() { return "You need no ticket for {port.title}." }
  arrival = you.arrival(port, today) else panic("a route has no arrival")
  "You can be at {port.title} on day {arrival}, by {route.legs.map(lane => leg(lane)).join(", ")}."
}

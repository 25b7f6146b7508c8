// The sea chart, which both travelers know: its ports, its lanes, and the routes that tickets buy.

// `x` and `y` place a port on a sheet that's 100 wide and 12 high. Each title begins with a
// different letter, which is the port's key.
pub table Port | title: Str | x: Int | y: Int {
  alder        | "Alder"    | 3      | 3
  brine        | "Brine"    | 5      | 9
  corra        | "Corra"    | 24     | 0
  dunlin       | "Dunlin"   | 28     | 6
  elver        | "Elver"    | 25     | 12
  fulmar       | "Fulmar"   | 52     | 1
  gannet       | "Gannet"   | 50     | 6
  haven        | "Haven"    | 48     | 11
  isola        | "Isola"    | 75     | 0
  jasper       | "Jasper"   | 72     | 6
  kestrel      | "Kestrel"  | 76     | 12
  lorne        | "Lorne"    | 95     | 3
  marram       | "Marram"   | 97     | 9
}

// Returns the port that's this many further on in the alphabet, going around at either end.
pub fn Port.shifted(self, step: Int) -> Port {
  Port.all[(Int(self) + step).floor_mod(Port.all.size)]
}

// A shipping line. A ticket names a line, and is good for one trip on any of that line's lanes.
pub table Line | title: Str | suit: Str {
  coral        | "Coral"    | "♦"
  jade         | "Jade"     | "♣"
  amber        | "Amber"    | "●"
}

pub type LaneDays = Int where 1 <= it <= 3
pub data Lane { from: Port, to: Port, line: Line, days: LaneDays }

// Ships sail each of these in both directions.
pub const lanes: List<Lane> = [
  Lane { from: :alder, to: :brine, line: :amber, days: 1 },
  Lane { from: :alder, to: :corra, line: :coral, days: 2 },
  Lane { from: :alder, to: :dunlin, line: :jade, days: 2 },
  Lane { from: :brine, to: :dunlin, line: :coral, days: 2 },
  Lane { from: :brine, to: :elver, line: :jade, days: 2 },
  Lane { from: :corra, to: :dunlin, line: :amber, days: 1 },
  Lane { from: :corra, to: :fulmar, line: :jade, days: 2 },
  Lane { from: :dunlin, to: :gannet, line: :amber, days: 2 },
  Lane { from: :dunlin, to: :haven, line: :jade, days: 3 },
  Lane { from: :elver, to: :haven, line: :coral, days: 2 },
  Lane { from: :fulmar, to: :gannet, line: :coral, days: 1 },
  Lane { from: :fulmar, to: :isola, line: :amber, days: 2 },
  Lane { from: :fulmar, to: :jasper, line: :coral, days: 3 },
  Lane { from: :gannet, to: :haven, line: :amber, days: 1 },
  Lane { from: :gannet, to: :jasper, line: :jade, days: 2 },
  Lane { from: :haven, to: :kestrel, line: :coral, days: 2 },
  Lane { from: :isola, to: :lorne, line: :coral, days: 2 },
  Lane { from: :jasper, to: :kestrel, line: :jade, days: 1 },
  Lane { from: :jasper, to: :lorne, line: :amber, days: 2 },
  Lane { from: :jasper, to: :marram, line: :coral, days: 2 },
  Lane { from: :kestrel, to: :marram, line: :amber, days: 2 },
  Lane { from: :lorne, to: :marram, line: :jade, days: 1 },
]

// Whether this is one of the chart's lanes, in either direction.
pub spec fn is_charted(lane: Lane) -> Bool {
  lanes.has(lane) or lanes.has(Lane { ..lane, from: lane.to, to: lane.from })
}

// So a port's name is enough to say which ship to board.
pub proof fn one_lane_joins_two_ports(lane: Lane, other: Lane) {
  require is_charted(lane), is_charted(other), lane.from == other.from, lane.to == other.to
  claim lane == other
}

// Returns the lanes that touch a port, each turned so that it leads away.
pub fn lanes_from(port: Port) -> List<Lane> {
  claim every lane: Lane { result.has(lane) == (lane.from == port and is_charted(lane)) }

  leading_away(lanes, port)
}

// This takes the lanes as a parameter so that its proof doesn't have to go through the whole chart.
fn leading_away(among: [Lane], port: Port) -> List<Lane> {
  claim every lane: Lane {
    turned = Lane { ..lane, from: lane.to, to: lane.from }
    result.has(lane) == (lane.from == port and (among.has(lane) or among.has(turned)))
  }

  among.filter(lane => lane.from == port)
    + among.filter(lane => lane.to == port).map(lane => Lane { ..lane, from: port, to: lane.from })
}

pub data Route { legs: List<Lane> = [] }

pub fn Route.days(self) -> Int { @legs.sum(leg => Int(leg.days)) }

// Of two routes that take as long, the one that spends fewer tickets is better.
fn Route.cost(self) -> (Int, Int) { (@days(), @legs.size) }

// Whether these legs lead from one port to the other, and each spends a ticket of its own.
pub spec fn is_trip(legs: [Lane], from: Port, to: Port, tickets: [Line]) -> Bool {
  first = legs.first() else return from == to
  spent = tickets.find(first.line) else return false
  first.from == from
    and is_charted(first)
    and is_trip(legs[1..], first.to, to, tickets[..spent] + tickets[spent + 1..])
}

// Whether these are just the ports that the tickets buy a trip to, of any length or none.
pub spec fn is_reach(ports: [Port], from: Port, tickets: [Line]) -> Bool {
  every port: Port {
    ports.has(port) == any legs: List<Lane> { is_trip(legs, from, port, tickets) }
  }
}

// Returns the quickest route that these tickets pay for. It has no legs if `from` is `to`.
pub fn quickest_route(from: Port, to: Port, tickets: [Line]) -> Route? {
  claim if result is some(route) { is_trip(route.legs, from, to, tickets) }

  // It finds a route if there's any, and none is quicker.
  claim every legs: List<Lane> {
    if is_trip(legs, from, to, tickets) {
      result is some(route) and route.legs.sum(leg => leg.days) <= legs.sum(leg => leg.days)
    }
  }

  if from == to { return Route {} }

  var routes = List<Route>()
  choices = lanes_from(from)
  for index, lane in choices {
    invariant every route in routes { is_trip(route.legs, from, to, tickets) }
    invariant every legs: List<Lane> {
      if is_trip(legs, from, to, tickets) and choices[..index].has(legs[0]) {
        any route in routes { route.legs.sum(leg => leg.days) <= legs.sum(leg => leg.days) }
      }
    }

    spent = tickets.find(lane.line) else continue
    rest = quickest_route(lane.to, to, tickets[..spent] + tickets[spent + 1..]) else continue
    routes.push(Route { legs: [lane] + rest.legs })
  }

  routes.min_by(route => route.cost())
}

// Returns how many days apart two ports are, for someone who has every ticket.
pub fn distance(from: Port, to: Port) -> Int { distances[Int(from)][Int(to)] }

const distances: List<List<Int>> = Port.all.map(port => distances_from(port))

fn distances_from(start: Port) -> List<Int> {
  longer_than_any_route = Route { legs: lanes }.days()
  var days = Port.all.map(port => if port == start { 0 } else { longer_than_any_route })
  for _ in Port.all {
    for port in Port.all {
      for lane in lanes_from(port) {
        days[Int(lane.to)] = min(days[Int(lane.to)], days[Int(port)] + lane.days)
      }
    }
  }

  days
}

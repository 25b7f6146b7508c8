type Hand = List<Line> where it.size <= 6

fn stops(route: Route?) -> List<Port>? { route.map(found => found.legs.map(leg => leg.to)) }

test "each port has its own first letter" {
  expect Set.of(Port.all.map(port => port.title[0])).size == Port.all.size
}

test "the ports are in alphabetical order" { expect Port.all.map(port => port.title).is_sorted() }

test "a lane is the quickest way between its ends, in both directions" {
  for lane in lanes {
    expect distance(lane.from, lane.to) == lane.days and distance(lane.to, lane.from) == lane.days
  }
}

expect distance(:alder, :alder) == 0 and distance(:alder, :lorne) == 8

test "a distance is that of the best first lane, plus the distance from there" {
  for from in Port.all {
    for to in Port.all {
      by_lane = lanes_from(from).map(lane => lane.days + distance(lane.to, to))
      expect distance(from, to) == if from == to { 0 } else { by_lane.min() }
    }
  }
}

test "the route depends on the tickets" {
  expect stops(quickest_route(:alder, :gannet, [:amber, :jade])) == [:dunlin, :gannet]
  expect stops(quickest_route(:alder, :gannet, [:coral, :coral, :jade]))
    == [:corra, :fulmar, :gannet]
  expect quickest_route(:alder, :gannet, [:coral, :jade]) is none
  expect quickest_route(:alder, :alder, []) == Route {}
}

test "a route joins up, and spends only tickets in the hand" (from: Port, to: Port, hand: Hand) {
  route = quickest_route(from, to, hand) else return
  var here = from
  for leg in route.legs {
    expect lanes_from(here).has(leg)
    expect route.legs.count(other => other.line == leg.line) <= hand.count(line => line == leg.line)
    here = leg.to
  }

  expect here == to and route.days() >= distance(from, to)
}

test "no trip beats the quickest route" (from: Port, turns: [u8; 5]) {
  var here = from, hand = List<Line>(), days = 0
  for turn in turns {
    choices = lanes_from(here)
    lane = choices[turn % choices.size]
    hand.push(lane.line)
    days += lane.days
    here = lane.to
    expect quickest_route(from, here, hand) is some(route) and route.days() <= days
  }
}

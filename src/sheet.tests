import ./samples { letter_by }
import ./traveler { Voyage }

fn whole_chart(size: (Int, Int)) -> Frame {
  var frame = Frame.new(size)
  draw_sea(edit frame)
  for lane in chart.lanes { draw_lane(edit frame, lane, :dotted, Style {}) }
  for lane in chart.lanes { draw_fare(edit frame, lane) }
  draw_ports(edit frame, none)
  frame
}

test "no name or fare hides another" {
  text = whole_chart((each(80, 81, 120, 250), each(12..30))).text()
  expect Port.all.all(port => text.count(port.title) == 1)
  for lane in chart.lanes {
    alike = chart.lanes.count(other => other.line == lane.line and other.days == lane.days)
    expect text.count("{lane.line.suit}{lane.days}") == alike
  }
}

test "a narrow chart has initials" {
  text = whole_chart((38, 11)).text()
  expect Port.all.all(port => text.count(port.title[..1]) == 1 and not text.contains(port.title))
}

test "a traveler and their beliefs are marked beside the ports" {
  var frame = whole_chart((80, 13))
  plan = letter_by(:partner, 1, :promise, :haven, 9)
  draw_belief(edit frame, :you, Belief { plan: :standing(plan), reply_port: :marram })
  draw_traveler(edit frame, :you, :ashore(:alder), 1)
  expect ["@Alder", "Haven♥", "Marram?"].all(mark => frame.text().contains(mark))
}

test "a ship that's under way is drawn clear of its port" {
  var frame = whole_chart((80, 13))
  draw_traveler(edit frame, :you, :at_sea(Voyage { lane: chart.lanes[1], left: 1, storm: 0 }), 2)
  expect frame.text().count("@") == 1 and not frame.text().contains("@Alder")
}

test "a ship never hides the port that it's near, or that port's marks" {
  size = each((38, 11), (58, 17), (60, 11), (80, 13), (120, 25))
  storm = each(0, 1, 2)
  for port in Port.all {
    var marked = whole_chart(size)
    plan = letter_by(:partner, 1, :promise, port, 9)
    draw_belief(edit marked, :you, Belief { plan: :standing(plan), reply_port: port })
    for lane in chart.lanes_from(port) {
      for heading in [lane, Lane { ..lane, from: lane.to, to: port }] {
        voyage = Voyage { lane: heading, left: 1, storm }
        for today in 1..voyage.lands() {
          var frame = copy marked
          draw_traveler(edit frame, :you, :at_sea(voyage), today)
          (text, name) = (frame.text(), label(frame, port))
          expect text.count("@") == 1 and text.contains("{name}♥?")
          expect text.contains("@{name}") == (today == voyage.left and heading.from == port)
        }
      }
    }
  }
}

// The frame is blank, so there's no port's name to hide a letter.
test "a letter is drawn only between two ports, after the day that it leaves" {
  (to, today) = (each(Port.alder, Port.lorne), each(1..=6))
  var frame = Frame.new((80, 13))
  draw_letter(edit frame, :you, Trip { from: :alder, to, left: 2, lands: 5 }, today)
  expect frame.text().contains("✉") == (to == :lorne and today is 3 | 4)
}

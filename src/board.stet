// The top of the screen during play: the calendar, the chart and your hand. It's drawn from your
// traveler alone, so it can't give away anything that they don't know.
import extra/term_ui as ui
import extra/tui { Frame, Run, Style }
import ./chart { Port }
import ./letters { Card, Day, last_day }
import ./luck { payday }
import ./post
import ./sheet
import ./traveler { Traveler }
import ./words

pub table card_key(card: Card) -> Char {
  :promise => '1'
  :ask     => '2'
  :cancel  => '3'
}

// Draws the route to `course`, and highlights that port unless another is `selected`.
pub fn show(you: Traveler, today: Day, course: Port?, selected: Port? = none) {
  heading(today)
  ui.canvas((edit frame) => draw_chart(edit frame, you, today, course, selected else course))
  ui.canvas(height: :fixed(3), (edit frame) => draw_hand(edit frame, you))
}

pub fn heading(today: Day) {
  calendar = List.filled_by(last_day, index => if index < today { "■" } else { "·" }).join("")
  ui.row(gap: 2, () => {
    ui.label(words.title, style: Style { bold: true })
    ui.spacer()
    if today < payday {
      ui.label("+1 ticket on day {payday}", style: Style { dim: true })
    }

    ui.label(calendar, style: Style { color: :blue })
    ui.label("Day {today}/{last_day}", style: Style { bold: true })
  })
}

fn draw_chart(edit frame: Frame, you: Traveler, today: Day, course: Port?, selected: Port?) {
  sheet.draw_sea(edit frame)
  for lane in chart.lanes {
    style = Style { color: sheet.line_color(lane.line), dim: not you.tickets.has(lane.line) }
    sheet.draw_lane(edit frame, lane, :dotted, style)
  }

  if course is some(port) and you.route_to(port) is some(route) {
    for leg in route.legs {
      sheet.draw_lane(edit frame, leg, :solid, Style { bold: true })
    }
  }

  for lane in chart.lanes { sheet.draw_fare(edit frame, lane) }

  // Your letters are drawn where they'd be in clear weather, and only on their first trips, since
  // you aren't told of fog or of your partner's addresses.
  for letter in you.sent {
    sheet.draw_letter(edit frame, :you, post.first_trip(letter, 0), today)
  }

  sheet.draw_ports(edit frame, selected)
  sheet.draw_belief(edit frame, :you, you.belief())
  sheet.draw_traveler(edit frame, :you, you.place, today)
}

// Tickets are dealt from the left, and letter cards from the right.
fn draw_hand(edit frame: Frame, you: Traveler) {
  var left = 0, right = frame.columns
  for line in you.tickets {
    face = Run { text: "{line.suit} {line.title}", style: Style { color: sheet.line_color(line) } }
    draw_card(edit frame, left, face)
    left += card_width(face)
  }

  if you.tickets.is_empty() { frame.put(1, 1, "No tickets", Style { dim: true }) }

  for card in Card.all.reversed() {
    count = you.cards.count(held => held == card)
    face = Run { text: " {card_key(card)} {card.title} ×{count}", style: Style { dim: count == 0 } }
    right -= card_width(face)
    draw_card(edit frame, right, face)
  }
}

fn card_width(face: Run) -> Int { face.text.char_count() + 2 }

fn draw_card(edit frame: Frame, column: Int, face: Run) {
  edge = "─".repeat(face.text.char_count())
  for row, text in ["╭{edge}╮", "│{face.text}│", "╰{edge}╯"] {
    frame.put(column, row, text, face.style)
  }
}

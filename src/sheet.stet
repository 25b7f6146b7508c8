// Draws the sea chart, scaled to fill a frame. Draw the sea first and the ports last.
import extra/tui { Color, Frame, Style }
import ./chart { Lane, Line, Port }
import ./letters { Day, Who }
import ./post { Trip }
import ./traveler { Belief, Place }

// On a narrower frame, a port is shown by its first letter.
const columns_for_names = 60

// A port's name can be followed by a heart and a question mark.
const max_marks = 2

pub table line_color(line: Line) -> Color {
  :coral => :red
  :jade  => :green
  :amber => :yellow
}

pub table traveler_color(who: Who) -> Color {
  :you     => :cyan
  :partner => :magenta
}

// Returns a port's column and row. The margins leave room for its name and marks.
fn cell(frame: Frame, port: Port) -> (Int, Int) {
  margin = if frame.columns < columns_for_names { 2 } else { 5 }
  (
    margin + (port.x * (frame.columns - 1 - 2 * margin) + 50) / 100,
    (port.y * (frame.rows - 1) + 6) / 12,
  )
}

// Returns the number that's `done` steps of `steps` along the way, to the nearest.
fn part_way(from: Int, to: Int, done: Int, steps: Int) -> Int {
  from + (2 * (to - from) * done + steps).floor_div(2 * steps)
}

fn cell_between(frame: Frame, from: Port, to: Port, done: Int, steps: Int) -> (Int, Int) {
  (start, end) = (cell(frame, from), cell(frame, to))
  (part_way(start.0, end.0, done, steps), part_way(start.1, end.1, done, steps))
}

pub fn draw_sea(edit frame: Frame) {
  for row in 0..frame.rows {
    for column in 0..frame.columns {
      // These numbers scatter the waves without lining them up.
      if (column * column * 7 + row * row * 31 + column * row * 3) % 47 == 5 {
        frame.put(column, row, "~", Style { color: :blue, dim: true })
      }
    }
  }
}

// A braille character is a grid of two dots by four. This has each dot's bit, by column and row.
const braille_bits: [[u32; 4]; 2] = [[0x01, 0x02, 0x04, 0x40], [0x08, 0x10, 0x20, 0x80]]
const blank_braille: u32 = 0x2800

pub type Stroke = dotted | solid

pub fn draw_lane(edit frame: Frame, lane: Lane, stroke: Stroke, style: Style) {
  // Both directions have to cover the same cells, so that one can be drawn over the other.
  ends = [cell(frame, lane.from), cell(frame, lane.to)].sorted()
  (left, top) = (2 * ends[0].0, 4 * ends[0].1 + 1)
  (right, bottom) = (2 * ends[1].0, 4 * ends[1].1 + 1)
  steps = max(max(right - left, (bottom - top).abs()), 1)

  var cells = Map<(Int, Int), u32>()
  for done in 0..=steps {
    if stroke is :dotted and done % 2 == 1 { continue }
    (x, y) = (part_way(left, right, done, steps), part_way(top, bottom, done, steps))
    edit dots = cells.get_or_insert((x / 2, y / 4), blank_braille)
    dots = dots | braille_bits[x % 2][y % 4]
  }

  for (column, row), dots in cells {
    frame.put(column, row, "{Char.of(dots) else panic("braille isn't a character")}", style)
  }
}

// Labels the middle of a lane with its line's suit and its days.
pub fn draw_fare(edit frame: Frame, lane: Lane) {
  (column, row) = cell_between(frame, lane.from, lane.to, 1, 2)
  frame.put(column, row, "{lane.line.suit}{lane.days}", Style { color: line_color(lane.line) })
}

// Draws a letter that's at sea, except on the day that it leaves, when it hasn't cleared its port.
pub fn draw_letter(edit frame: Frame, writer: Who, trip: Trip, today: Day) {
  if not trip.is_at_sea(today) or today == trip.left { return }
  (done, days) = (today - trip.left, trip.lands - trip.left)
  (column, row) = cell_between(frame, trip.from, trip.to, done, days)
  frame.put(column, row, "✉ ", Style { color: traveler_color(writer), bold: true })
}

fn label(frame: Frame, port: Port) -> Str {
  if frame.columns < columns_for_names { port.title[..1] } else { port.title }
}

fn label_start(frame: Frame, port: Port) -> (Int, Int) {
  (column, row) = cell(frame, port)
  (column - label(frame, port).size / 2, row)
}

pub fn draw_ports(edit frame: Frame, selected: Port?) {
  for port in Port.all {
    (column, row) = label_start(frame, port)
    style = Style { reverse: selected == port }
    frame.put(column - 1, row, " {label(frame, port)} ", style)
    frame.put(column, row, port.title[..1], Style { ..style, bold: true, underline: true })
  }
}

// Moves a ship aside if it would hide a port's name or marks, or seem to be in that port.
fn clear_of_ports(frame: Frame, column: Int, row: Int) -> Int {
  for port in Port.all {
    (start, port_row) = label_start(frame, port)
    (quay, end) = (start - 1, start + label(frame, port).size + max_marks)
    if row == port_row and quay <= column < end {
      return if column < cell(frame, port).0 { quay - 1 } else { end }
    }
  }

  column
}

// Draws a traveler to the left of their port's name, or along their lane.
pub fn draw_traveler(edit frame: Frame, who: Who, place: Place, today: Int) {
  style = Style { color: traveler_color(who), bold: true, reverse: true }
  match place {
    :at_sea(voyage) if voyage.left < today => {
      days = voyage.lands() - voyage.left
      (column, row) =
        cell_between(frame, voyage.lane.from, voyage.lane.to, today - voyage.left, days)
      frame.put(clear_of_ports(frame, column, row), row, "@", style)
    }
    :at_sea(voyage) => draw_traveler(edit frame, who, :ashore(voyage.lane.from), today)
    :ashore(port) => {
      (column, row) = label_start(frame, port)
      frame.put(column - 1, row, "@", style)
    }
  }
}

// Marks the planned meeting with a heart, and where to write to with a question mark.
pub fn draw_belief(edit frame: Frame, who: Who, belief: Belief) {
  style = Style { color: traveler_color(who.other()), bold: true }
  meeting_port: Port? = if belief.plan is :standing(plan) { plan.meeting.port } else { none }
  for port in Port.all {
    (column, row) = label_start(frame, port)
    heart = if meeting_port == port { "♥" } else { "" }
    question = if belief.reply_port == port { "?" } else { "" }
    frame.put(column + label(frame, port).size, row, heart + question, style)
  }
}

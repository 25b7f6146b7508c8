// Shows one day of a finished game, with the two journeys side by side.
import extra/term_ui as ui
import extra/tui { Frame, Style }
import ./board
import ./chart
import ./game { Ending, Page }
import ./letters { Who }
import ./sheet
import ./story
import ./words

// On a busy day, the diaries or the remarks take the rows that the other leaves, and then the
// charts'.
const usual_diary_rows = 6
const usual_remark_rows = 3

pub fn show(pages: [Page], index: Size, ending: Ending) {
  page = pages[index]
  var remarks = story.remarks(page)
  if index == pages.size - 1 { remarks.insert(0, story.outcome(ending, page.day)) }

  text_rows = usual_diary_rows + usual_remark_rows
  longest = max(story.diary(pages, index, :you).size, story.diary(pages, index, :partner).size)
  diary_rows = max(longest, min(usual_diary_rows, text_rows - remarks.size))
  remark_rows = max(remarks.size, text_rows - diary_rows)

  board.heading(page.day)
  ui.row(height: :fill, () => for who in Who.all { journey(pages, index, who, diary_rows) })
  ui.column(height: :fixed(remark_rows), padding: (1, 0), () => {
    for row, remark in remarks { ui.label(remark, style: Style { bold: row == 0 }) }
  })
}

fn journey(pages: [Page], index: Size, who: Who, diary_rows: Size) {
  tickets = pages[index].traveler(who).tickets.map(line => line.suit).join(" ")
  title = "{words.name(who)}, with {if tickets.is_empty() { "no tickets" } else { tickets }}"
  ink = Style { color: sheet.traveler_color(who) }
  ui.panel(title, width: :fill, height: :fill, border_style: ink, () => {
    ui.canvas((edit frame) => draw_journey(edit frame, pages[..index + 1], who))
    ui.column(height: :fixed(diary_rows), () => {
      for line in story.diary(pages, index, who) { ui.label(line) }
    })
  })
}

// Draws the last of these pages, with the wake of the voyages so far.
fn draw_journey(edit frame: Frame, pages: [Page], who: Who) {
  ink = Style { color: sheet.traveler_color(who), bold: true }
  for lane in chart.lanes {
    sheet.draw_lane(edit frame, lane, :dotted, Style { dim: true })
  }

  for page in pages {
    if page.traveler(who).place is :at_sea(voyage) {
      sheet.draw_lane(edit frame, voyage.lane, :solid, ink)
    }
  }

  today = pages[pages.size - 1]
  for envelope in today.envelopes {
    if envelope.letter.writer == who {
      sheet.draw_letter(edit frame, who, envelope.trip, today.day)
    }
  }

  sheet.draw_ports(edit frame, none)
  sheet.draw_belief(edit frame, who, today.traveler(who).belief())
  sheet.draw_traveler(edit frame, who, today.traveler(who).place, today.day)
}

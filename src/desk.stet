// Shows the plan, your letters, where you are and your choice of address. Like the board, it sees
// only your traveler.
import extra/term_ui as ui
import extra/tui { Run, Style }
import ./chart { Port }
import ./letters { Day }
import ./post { Delivery }
import ./sheet
import ./traveler { AddressChoice, Traveler }
import ./words

const min_rows = 6
const recent_letters = 3

// The rows between your hand and the list of keys. If its children need more than `min_rows`, it
// takes them from the chart.
pub fn area(children: fn()) {
  ui.row(height: :fit, padding: (1, 0), () => {
    // term_ui has no minimum height, so this empty column holds the row open.
    ui.column(width: :fixed(0), height: :fixed(min_rows), () => {})
    ui.column(width: :fill, children)
  })
}

// Shows how things stand, when nothing else is on the desk.
pub fn show_status(you: Traveler, today: Day, course: Port?, next_address: AddressChoice) {
  show_plan(you, today)
  show_list(you, recent_letters)
  ui.spacer()

  var runs: List<Run> = [Run { text: words.whereabouts(you, today), style: Style { bold: true } }]
  if you.place is :ashore(_) {
    runs.push(Run { text: " " + words.next_address(next_address) })
  }

  ui.styled_text(runs, wraps: false)
  ui.label(match course {
    some(port) => words.course(you, port, today)
    none => "Press a port's first letter to plot a course, or 1, 2 or 3 to write."
  })
}

// Lists every letter, and takes the chart's room to do it.
pub fn show_postbag(you: Traveler, today: Day) {
  ui.panel("Letters, with the most recently written first", height: :fill, padding: (1, 0), () => {
    show_plan(you, today)
    ui.text(words.addresses(you))
    ui.text(words.partners_reach(you))
    ui.label("")
    show_list(you, you.letters().size)
  })
}

fn show_plan(you: Traveler, today: Day) {
  plan = you.plan()
  var runs: List<Run> = [Run { text: words.plan_summary(plan, today), style: Style { bold: true } }]
  if plan is :standing(newest) {
    runs.push(Run { text: " " + words.prospects(you, newest.meeting, today) })
  }

  ui.styled_text(runs, wraps: false)
}

// Lists the `count` most recently written letters, with a heart beside the plan that stands.
fn show_list(you: Traveler, count: Size) {
  for letter in you.letters().sorted_by(letter => -letter.recency()).first_items(count) {
    is_plan = you.plan() == :standing(letter)
    columns = [
      if is_plan { "♥" } else { " " },
      "Day {letter.written}".pad_end(6),
      words.name(letter.writer).pad_end(6),
      words.gist(letter).pad_end(27),
      "{letter.from.title} → {letter.to.title}",
    ]

    ui.label(columns.join(" "), style: Style {
      color: sheet.traveler_color(letter.writer),
      bold: is_plan,
    })
  }
}

pub fn show_letter(you: Traveler, delivery: Delivery, today: Day) {
  Delivery { letter, sent_on_by } = delivery
  ink = Style { color: sheet.traveler_color(letter.writer) }
  postmark = "{letter.card.title}, written at {letter.from.title} on day {letter.written}"
  ui.panel(
    "A letter from {words.partner_name}! {postmark}",
    padding: (1, 0),
    border_style: ink,
    () => {
      ui.column(height: :fixed(2), () => ui.text(words.prose(letter), style: Style {
        italic: true,
      }))

      if not sent_on_by.is_empty() { ui.label(words.sent_on_by(sent_on_by), style: ink) }
    },
  )

  ui.label(words.verdict(letter, you.plan()))
  show_plan(you, today)
}

// Shows the address that you're choosing for your next sailing.
pub fn show_address(here: Port, picked: Port) {
  is_held = AddressChoice.of_pick(picked, here) is :hold
  runs: List<Run> = [
    Run { text: if is_held { "Hold my mail here at " } else { "Send my mail on to " } },
    Run { text: "‹{picked.title}›", style: Style { bold: true, underline: true, reverse: true } },
  ]

  ink = Style { color: sheet.traveler_color(:you) }
  ui.panel("The address to leave at {here.title}", padding: (1, 0), border_style: ink, () => {
    ui.styled_text(runs, wraps: false)
  })

  ui.label("Press any port's first letter, or {here.title}'s to have your mail held here.")
  ui.label("It's for your next sailing, and stands until you land at {here.title} again.")
}

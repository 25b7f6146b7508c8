// The letter that you're writing, with a blank to fill in for each of its parts.
import extra/term_ui as ui
import extra/tui { Run, Style }
import ./chart { Port }
import ./letters { Card, Day, Meeting, last_day }
import ./post
import ./sheet
import ./traveler { Draft, Traveler }
import ./words

// A new meeting starts out this many days ahead, which allows for the mail and a voyage.
const usual_notice = 9

pub type Blank = port | day | destination

pub type Form { pub readonly draft: Draft, pub readonly blank: Blank }

// The form starts with the plan that stands, so that it's quick to accept or to cancel.
pub fn Form.new(card: Card, you: Traveler, today: Day, course: Port?) -> Form {
  if you.card_refusal(card, today) is some(refusal) { fail refusal }
  here = you.port() else panic("a traveler at sea was allowed to write")
  meeting = match you.plan() {
    :standing(plan) if card is :cancel => plan.meeting
    :standing(plan) if plan.meeting.day > today => Meeting {
      port: course else plan.meeting.port,
      day: plan.meeting.day,
    }
    else => Meeting { port: course else here, day: min(today + usual_notice, last_day) }
  }

  Form { draft: Draft { card, meeting, to: you.belief().reply_port }, blank: blanks(card)[0] }
}

fn blanks(card: Card) -> List<Blank> {
  if card is :cancel { [:destination] } else { Blank.all }
}

// Moves to a later or an earlier blank, if there is one.
pub fn Form.move(edit self, step: Int) {
  open = blanks(@draft.card)
  position = open.find(@blank) else panic("the form is on a blank that its card lacks")
  if open.get(position + step) is some(blank) { @blank = blank }
}

pub fn Form.selected_port(self) -> Port {
  if @blank is :destination { @draft.to } else { @draft.meeting.port }
}

// On the day's blank, this changes the meeting's port.
pub fn Form.choose_port(edit self, port: Port) {
  if @blank is :destination { @draft.to = port } else { @draft.meeting.port = port }
}

// Changes the blank to the next or the previous choice.
pub fn Form.adjust(edit self, step: Int, today: Day) {
  if @blank is :day {
    day = @draft.meeting.day + step
    if today < day <= last_day { @draft.meeting.day = day }
  } else {
    @choose_port(@selected_port().shifted(step))
  }
}

pub fn show(form: Form, you: Traveler, today: Day) {
  Draft { card, meeting, to } = form.draft
  (opening, ending) = match card {
    :promise => ("I will be at ", ".")
    :ask => ("Could you be at ", "?")
    :cancel => ("Don't go to ", ".")
  }

  runs: List<Run> = [
    Run { text: opening },
    blank_run(form, :port, meeting.port.title),
    Run { text: " by day " },
    blank_run(form, :day, "{meeting.day}"),
    Run { text: "{ending}   Mail it to " },
    blank_run(form, :destination, to.title),
  ]

  ink = Style { color: sheet.traveler_color(:you) }
  ui.panel("{card.title}, day {today}", padding: (1, 0), border_style: ink, () => {
    ui.styled_text(runs, wraps: false)
  })

  here = you.port() else panic("a traveler at sea has a form")
  ui.label(words.card_effect(card))
  if card is not :cancel {
    ui.label(words.course(you, meeting.port, today))
    ui.label(words.whether_partner_reaches(you, meeting.port))
  }

  ui.label(
    "It lands at {to.title} on day {today + post.mail_days(here, to)}, or later in fog, and waits or is sent on."
  )
}

fn blank_run(form: Form, blank: Blank, text: Str) -> Run {
  if not blanks(form.draft.card).has(blank) { return Run { text } }
  Run {
    text: if form.blank == blank { "‹{text}›" } else { " {text} " },
    style: Style { bold: true, underline: true, reverse: form.blank == blank },
  }
}

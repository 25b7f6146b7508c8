// The rules, on one screen.
import extra/term_ui as ui
import extra/tui { Run, Style }
import ./letters { last_day }
import ./luck { payday }
import ./words { partner_name }

pub fn show() {
  ui.panel(words.title, height: :fill, gap: 1, padding: (1, 0), () => {
    ui.text(
      "You and {partner_name} are sweethearts on opposite shores. You win by being in one port "
        + "on one day, by day {last_day}. Neither sees the other, or the other's tickets.",
      style: Style { italic: true },
    )
    topic(
      "Sailing.",
      "A lane marked ♣2 takes a ♣ ticket and 2 days, or more in a storm. You have three tickets, and "
        + "draw one more on day {payday}. Press a port's first letter and then Enter to sail, or Space to wait a day.",
    )
    topic(
      "Letters.",
      "In port you can mail one card a day. Press 1 to promise a meeting, 2 to ask for one, or 3 to cancel it. "
        + "A letter takes days to land. {partner_name} answers a promise at its meeting, and other cards at their postmark.",
    )
    topic(
      "Forwarding.",
      "Whoever sails leaves an address, and that port sends their mail on until they return. It goes where the "
        + "ship lands, unless you press p to pick a port or hold your mail. If its reader left none, a letter waits.",
    )
    topic(
      "When letters cross.",
      "{partner_name} goes by the most recently written plan, from either of you, whenever it arrived. "
        + "Yours wins a tie. {partner_name}'s letters say where {partner_name} can go (press r), "
        + "but {partner_name} may have sailed or written since.",
    )
    topic(
      "The chart.",
      "@ is you, ♥ is the plan, and ? is where {partner_name} last wanted mail. "
        + "Each ✉ is your letter on its first trip, where it would be with no fog.",
    )
  })
}

fn topic(heading: Str, body: Str) {
  ui.styled_text([Run { text: "{heading} ", style: Style { bold: true } }, Run { text: body }])
}

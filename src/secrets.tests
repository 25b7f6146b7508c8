// Plays whole games by their keys, beside a twin whose weather, partner and post are those of
// another deal. Every screen has to be the same in both, down to its colors.
import random
import extra/term_ui as ui
import extra/tui { Event }
import ./app { App, Mode, with_game }
import ./chart { Port }
import ./game { Game, with_you }
import ./letters { last_day }
import ./luck
import ./typing { deal_2, render, screen_of, smallest_window }

// Returns the same player, on the same day of some other deal. `elsewhere` keeps that deal's game.
fn twin_of(app: App, edit elsewhere: Game) -> App {
  loop {
    while elsewhere.today < app.game.today and elsewhere.ending() is none {
      elsewhere.end_day(none)
    }

    twin = with_you(elsewhere, app.game.you)
    is_playable = twin.ending() is none or twin.today == last_day
    if twin.today == app.game.today and is_playable { return with_game(app, twin) }
    elsewhere = Game.new(elsewhere.seed +% 1)
  }
}

// Half of the keys are Enter or Space, so that the days go by. None of them quits.
fn next_key(session: ui.Session, edit rng: random.Rng) -> Event {
  events =
    session.active_events().filter(event => event is not :key(:char('y' | 'q' | 'A'..='Z'), _))
  onward = events.filter(event => event is :key(:enter | :char(' '), _))
  others = events.filter(event => event is not :key(:char('a'..='m'), _))
  choices = match rng.below(4) {
    0 => events
    1 => others
    else => if onward.is_empty() { events } else { onward }
  }

  rng.choice(choices) else panic("no key does anything")
}

// Returns the day, the mode and the course of each screen that was compared.
fn compare_screens(seed: u32, size: (Int, Int)) -> List<(Int, Mode, Port?)> {
  var app = App.new(seed), elsewhere = Game.new(seed +% 1000), rng = random.new(seed)
  var session = ui.Session.new(size), twin_session = ui.Session.new(size)
  var compared = List<(Int, Mode, Port?)>()
  _ = render(edit session, edit app)
  while app.mode is not :ended {
    today = app.game.today
    var twin = twin_of(app, edit elsewhere)
    expect render(edit session, edit app).runs() == render(edit twin_session, edit twin).runs()

    // Within a day, a key has the same effect too, so a refusal gives nothing away.
    while app.game.today == today and app.mode is not :ended {
      compared.push((today, app.mode, app.course))
      key = next_key(session, edit rng)
      session.send_event(key)
      twin_session.send_event(key)
      (screen, twin_screen) = (render(edit session, edit app), render(edit twin_session, edit twin))
      expect twin.game.today == app.game.today

      // So does the key that ends the day, unless the night brings different news or weather.
      is_over = app.mode is :ended or twin.mode is :ended
      has_same_news = app.game.today == today or twin.game.you == app.game.you
      if has_same_news and not is_over { expect screen.runs() == twin_screen.runs() }
    }
  }

  compared
}

test "on every day and in every mode, the screen shows only what your traveler knows" {
  set_time_limit(120s)
  compared =
    List.filled_by(12, seed => compare_screens(u32(seed), smallest_window)).flat_map(each => each)
  for day in 1..last_day {
    expect compared.any(((on, mode, _)) => on == day and mode is :sailing)
  }

  late = compared.filter(((day, _, _)) => day > 4).map(((_, mode, _)) => mode)
  expect late.has(:help) and late.has(:postbag)
  expect compared.any(((day, mode, course)) => day > 4 and mode is :sailing and course is not none)
  expect late.any(mode => mode is :reading(_)) and late.any(mode => mode is :writing(_))
  expect late.any(mode => mode is :choosing_address(_))
}

test "a large window gives nothing away either" {
  expect not compare_screens(each(20, 21), (140, 40)).is_empty()
}

test "nor do the last morning's letters, before the ending is shown" {
  (seed, day) = each((9, last_day), (16, 11))
  expect compare_screens(u32(seed), smallest_window).last() is some((on, :reading(_), _))
    and on == day
}

test "nor does any other deal" (seed: u32) {
  expect not compare_screens(seed, smallest_window).is_empty()
}

test "two deals look alike until news comes, if only Robin's tickets differ" {
  (you, robin) = luck.deal(2)
  twin = List.filled_by(2000, index => index).first_where(seed => {
    (other_you, other_robin) = luck.deal(u32(seed))
    other_you == you and other_robin.tickets != robin.tickets
  }) else panic("no deal is like it")

  keys = each("", " ", "  ", "  r", "  ?", " g", "1h\r\r", "1h\r\r\r  ")
  expect screen_of(App.new(u32(twin)), keys) == screen_of(deal_2, keys)
}

// When q asks before it quits.
import ./app { App }
import ./game { Game }
import ./typing { Outcome, after_typing, deal_2, screen_of, winning_keys }

test "q asks first while a game is under way" {
  (keys, quits) =
    each(("q", true), (" q", false), (" qy", true), (" qny", false), (winning_keys + "q", true))
  expect after_typing(deal_2, keys).has_quit == quits
}

test "q asks first on day 1 too, once you've mailed a letter" {
  expect screen_of(deal_2, "1h\r\r\rq").contains("Give up on Robin?")
}

// Each is a whole move, a part of one, or a key that only looks.
const steps: List<Text> = [
  "1\r\r\r", "2g\r\r\r", "3\r", "d\r", "j\r", " ", "\r", "1", "h", "r", "?", "p", "pg\r",
]

type Step = Size where it < steps.size
type Steps = List<Step> where it.size <= 8

test "q quits unasked just when there's no play to lose" (seed: u32, chosen: Steps) {
  keys = chosen.map(step => steps[step]).join("")
  Outcome { app, has_quit, .. } = after_typing(App.new(seed), keys + "q")
  is_over = app.game.ending() is not none and app.mode is not :reading(_)
  expect has_quit == (app.game == Game.new(seed) or is_over)
}

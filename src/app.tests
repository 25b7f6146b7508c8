pub fn with_game(app: App, game: Game) -> App { App { ..app, game } }

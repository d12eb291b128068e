// The rules that `bookmark` and `back` keep. None of this runs.
part of game

spec fn keeps_place(before: Game, after: Game) -> Bool {
  identical(after, Game { ..before, bookmark: before.place })
}

// The player returns to the bookmark, and is helped if they were either then or now.
spec fn goes_back(before: Game, after: Game) -> Bool {
  bookmark = before.bookmark else return identical(after, before)
  is_helped = bookmark.is_helped or before.place.is_helped
  moves_to(Place { ..bookmark, is_helped }, before, after)
}

// The next two are ordinary functions, since a claim can't call `respond`, which edits the game.
// Nothing calls them. Each plays some commands, and is proved always to return true.

// No commands between `bookmark` and `back` can lose the player's place or hide the help that led
// there, and neither command changes what's granted.
pub fn keeps_my_place(take game: Game, bookmark: Str, between: [Text], back: Str) -> Bool {
  require commands.parse(bookmark) is some(:bookmark), commands.parse(back) is some(:back)
  require between.all(line => commands.parse(line) is not some(:bookmark))
  claim result

  var played = copy game
  _ = played.respond(bookmark)
  if played.granted != game.granted { return false }

  spec kept = played.bookmark
  for line in between {
    invariant played.bookmark == kept

    _ = played.respond(line)
  }

  away = copy played
  _ = played.respond(back)
  played.place.order.pages == game.place.order.pages
    and played.place.aim == game.place.aim
    and played.granted == away.granted
    and (played.place.is_helped or not (game.place.is_helped or away.place.is_helped))
}

// `back` warns of help just when the player is helped, and a player who does as the warning says is
// helped no longer.
pub fn warns_me_of_help(take game: Game, back: Str, again: Str) -> Bool {
  require commands.parse(back) is some(:back), commands.parse(again) is some(:again)
  require game.bookmark is not none
  claim result

  var played = copy game
  rows = played.respond(back)
  was_helped = played.place.is_helped
  if rows.has("A hint helped you to this bookmark. Type again to start afresh without help.") {
    _ = played.respond(again)
  } else if rows.has(
    "Your hint still counts as help. To go on without it, type again and then back."
  ) {
    _ = played.respond(again)
    _ = played.respond(back)
  } else {
    return not was_helped
  }

  was_helped and not played.place.is_helped
}

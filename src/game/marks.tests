test "requests are granted by whole performances, and stay granted" {
  expect marks(reply(["f b e", "requests"])) == "       "
  expect reply(["acdifbegh"])
    .contains("  [x] The priest wants a wedding.\nRequests granted: 1 of 7")
  expect marks(reply(["acdifbegh", "undo", "h"])) == "-------"
  expect marks(reply(["acdifbegh", "again", "requests"])) == "x      "
  expect reply(["fbihedagc", "again", "fhibgceda"]).contains("Bravissimo!")
}

test "a helped performance marks its requests [h], until an unhelped one grants them" {
  var game = game_after(["f h i b", "aim critic"])
  expect game.say("hint") == "Try page E, which leaves 1 way."  // So does G.
  helped = game.say("e g c d a")
  expect helped.ends_with("\nCritic: granted by this order.")
  expect marks(helped) == "hh-h-h-"
  expect marks(game.say("requests")) == "hh h h "

  _ = game.say("undo")
  expect marks(game.say("a")) == "-------"

  _ = game.say("again")
  unhelped = game.say("fhibgceda")
  expect marks(unhelped) == "xx-x-x-"
  expect unhelped.contains("Requests granted: 4 of 7.")
  expect marks(game.say("requests")) == "xx x x "
}

test "an outlook, a rewind and a hint that names no page aren't help" {
  var game = Game.new()
  expect marks(game.say("fbihedagc")) == "xxxxx-x"
  expect game.say("hint")
    == "Aiming at the critic.\nCritic: no way since page B. Take back 8 pages."
  _ = game.play(["rewind", "hibegcda"])
  expect marks(game.say("requests")) == "xxxxxxx"
  _ = game.say("aim off")
  expect game.say("hint") == "All the requests have been granted."
}

test "a hint still counts as help after undo, and a refusal leaves the aim" {
  var game = game_after(["aim doctor"])
  expect game.say("hint") == "Try page H, which leaves 756 ways."
  expect game.say("aim tenor")
    == "You can aim at priest, prompter, doctor, conductor, children, critic or mother."
  expect game.say("h h") == "Page H can only be performed once, so nothing was handed back."
  expect game.last_row("f") == "Doctor: 516 ways."
  _ = game.play(["undo", "hfagcbdei"])
  expect marks(game.say("requests")) == "  h    "
}

test "a hint still counts as help after rewind, and after the aim is cleared" {
  var game = game_after(["aim critic", "hint", "a", "rewind", "aim off"])
  expect marks(game.say("fhibgceda")) == "hh-h-h-"
}

test "a helped performance leaves an [x] alone, and its own requests count as granted" {
  var game = game_after(["fhibgceda", "again", "aim children", "f b"])
  expect game.say("hint") == "Try page I, which leaves 2 ways."
  finished = game.say("i h e d a g c")
  expect marks(finished) == "--h-h-h"
  expect finished.contains("Bravissimo!")
  expect marks(game.say("requests")) == "xxhxhxh"
  _ = game.say("aim off")
  expect game.say("hint") == "All the requests have been granted."
}

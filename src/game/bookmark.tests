// Plays bookmark and back.

test "back needs a bookmark, which can be at the start" {
  var game = Game.new()
  expect game.say("back") == "There is no bookmark."
  expect game == Game.new()
  expect game.say("BOOKMARK") == "Bookmarked: the start."
  _ = game.say("f b")
  expect game.say("Back") == "Back to the bookmark.\nIn the orchestra: A B C D E F G H I."
  expect game.say("why") == "No page has been handed back yet."
}

test "with no bookmark, back leaves the pages, the aim and the help, and prints no outlook" {
  var game = game_after(["f", "aim critic", "hint"])
  before = copy game
  expect game.say("back") == "There is no bookmark."
  expect game == before
}

test "play goes on from the bookmark, as often as the player returns to it" {
  var game = game_after(["f b"])
  expect game.say("bookmark") == "Bookmarked: F B."
  _ = game.play(["again", "f g b"])
  returned = "Back to the bookmark.\nPerformed: F B. In the orchestra: A C D E G H I."
  expect game.say("back") == returned

  why = game.say("why")
  expect why.starts_with("  B1  ")
  expect why.contains("\"her\" is Lucinda") and why.contains("\"it\" is the ring")
  expect game.say("stage").contains("- Lucinda loves Tonio and holds the ring.")
  expect game.say("b") == "Page B can only be performed once, so nothing was handed back."
  expect game.say("undo").starts_with("Page B blows away again")
  for _ in 0..2 { expect game.say("back") == returned }
}

test "back returns to the bookmark's aim, and prints its outlook" {
  var game = game_after(["aim critic", "f h i"])
  expect game.say("bookmark") == "Bookmarked: F H I."
  _ = game.play(["aim doctor", "undo", "undo"])
  returned = """
    Back to the bookmark.
    Performed: F H I. In the orchestra: A B C D E G.
    Critic: 2 ways.
    """
  expect game.say("back") == returned
  _ = game.say("aim off")
  expect game.say("back") == returned
}

test "back clears the aim if the bookmark had none" {
  var game = game_after(["f b", "bookmark", "aim critic", "rewind"])
  expect game.say("back")
    == "Back to the bookmark.\nPerformed: F B. In the orchestra: A C D E G H I."
  expect game.say("rewind") == "You aren't aiming at any request, so nothing was taken back."
}

test "back clears an aim that hint chose, but not its help" {
  var game = game_after(["f", "bookmark"])
  expect game.say("hint") == "Aiming at the priest.\nTry page B, which leaves 2982 ways."
  expect game.say("back") == """
    Back to the bookmark.
    Your hint still counts as help. To go on without it, type again and then back.
    Performed: F. In the orchestra: A B C D E G H I.
    """
  expect game.say("rewind") == "You aren't aiming at any request, so nothing was taken back."
}

test "back returns to a bookmark that has no way, even after a rewind from it" {
  var game = game_after(["aim critic", "f b e", "bookmark", "again"])
  returned = """
    Back to the bookmark.
    Performed: F B E. In the orchestra: A C D G H I.
    Critic: no way since page B. Take back 2 pages.
    """
  expect game.say("back") == returned
  expect game.say("rewind") == """
    Pages B and E blow away again, and everyone forgets them.
    Performed: F. In the orchestra: A B C D E G H I.
    Critic: 2 ways.
    """
  expect game.say("back") == returned
}

test "requests that were granted since the bookmark stay granted" {
  var game = game_after(["f", "bookmark", "bihedagc"])
  granted = game.say("requests")
  expect marks(granted) == "xxxxx x"
  _ = game.say("back")
  expect game.say("requests") == granted
  expect game.say("note").starts_with("The printer is waiting")

  expect marks(game.say("hibegcda")) == "-----x-"
  expect marks(game.say("requests")) == "xxxxxxx"
}

test "back to a complete order prints no note, and grants nothing" {
  var game = game_after(["fhibgceda"])
  (note, granted) = (game.say("note"), game.say("requests"))
  expect marks(granted) == "xx x x "
  expect game.say("bookmark") == "Bookmarked: F H I B G C E D A."
  _ = game.say("again")
  expect game.say("back")
    == "Back to the bookmark.\nEvery page has been performed. Type again for a new order."
  expect game.say("note") == note
  expect game.say("requests") == granted
}

test "a bookmark replaces the one before, and neither command takes more words" {
  var game = game_after(["f", "bookmark", "h", "bookmark", "i"])
  for line in ["back b", "bookmark f"] {
    expect game.say(line)
      == "That's neither a command nor a page from A to I. Type help for the commands."
  }

  expect game.say("back").ends_with("\nPerformed: F H. In the orchestra: A B C D E G I.")
}

test "help counts if it came before the bookmark, or since the last again" {
  (typed, mark) = each(
    ("hint; bookmark; back", "h"),
    ("hint; bookmark; again; back", "h"),
    ("hint; bookmark; again; back; bookmark; again; back", "h"),
    ("bookmark; hint; back", "h"),
    ("bookmark; again; f; hint; back", "h"),
    ("bookmark; hint; again; back", "x"),
    ("bookmark; hint; back; again; back", "x"),
    ("hint; bookmark; back; again; f", "x"),
    ("hint; bookmark; again; f; bookmark; back", "x"),
    ("bookmark; b; hint; back", "x"),  // With no way left, the hint names no page.
  )
  var game = game_after(["aim critic", "f"] + typed.split(';').list())
  expect marks(game.say("hibgceda")) == "{mark}{mark}-{mark}-{mark}-"
}

test "going back to a helped ending doesn't turn its marks to [x]" {
  var game = game_after(["aim critic", "hint", "fhibgceda", "bookmark", "again"])
  for line in ["back", "undo", "a"] {
    _ = game.say(line)
    expect marks(game.say("requests")) == "hh h h "
  }
}

test "a player who goes back after each hint, and then follows it, gets no [x]" {
  var game = game_after(["aim critic", "bookmark"])
  while game.say("hint").strip_prefix("Try page ") is some(advice) {
    _ = game.play(["back", advice[..1], "bookmark"])
  }

  expect marks(game.say("requests")) == "hh h h "
}

test "back says that a hint since the bookmark still counts, as often as it's typed" {
  var game = game_after(["fhi", "bookmark", "again", "aim doctor", "hint"])
  for _ in 0..2 {
    expect game.say("back") == """
      Back to the bookmark.
      Your hint still counts as help. To go on without it, type again and then back.
      Performed: F H I. In the orchestra: A B C D E G.
      """
  }

  expect marks(game.say("bgceda")) == "hh-h-h-"
}

test "again and then back sheds a hint that came after the bookmark" {
  var game = game_after(["fhi", "bookmark", "again", "aim doctor", "hint", "back", "again"])
  expect game.say("back")
    == "Back to the bookmark.\nPerformed: F H I. In the orchestra: A B C D E G."
  expect marks(game.say("bgceda")) == "xx-x-x-"
}

const back_to_helped_bookmark = """
  Back to the bookmark.
  A hint helped you to this bookmark. Type again to start afresh without help.
  Performed: F. In the orchestra: A B C D E G H I.
  Critic: 2 ways.
  """

test "back says that a hint led to the bookmark, even after an unhelped performance" {
  var game = game_after(["aim critic", "hint", "f", "bookmark", "again"])
  expect game.say("back") == back_to_helped_bookmark
  expect marks(game.say("hibgceda")) == "hh-h-h-"

  _ = game.say("again")
  expect marks(game.say("fhibgceda")) == "xx-x-x-"
  expect game.say("back") == back_to_helped_bookmark
  expect marks(game.say("requests")) == "xx x x "
}

test "with hints on both sides of the bookmark, back speaks only of the one before" {
  var game = game_after(["aim critic", "hint", "f", "bookmark", "hint"])
  expect game.say("back") == back_to_helped_bookmark
}

test "back says nothing of a hint that named no page" {
  var game = game_after(["aim critic", "f b", "bookmark"])
  expect game.say("hint") == "Critic: no way since page B. Take back 1 page."
  expect game.say("back") == """
    Back to the bookmark.
    Performed: F B. In the orchestra: A C D E G H I.
    Critic: no way since page B. Take back 1 page.
    """
}

test "with no bookmark, back says nothing of a hint" {
  var game = game_after(["hint"])
  expect game.say("back") == "There is no bookmark."
}

test "back to a complete order says that a hint still counts, and leaves each [x]" {
  var game = game_after(["fhibgceda", "bookmark", "undo", "aim critic", "hint"])
  expect game.say("back") == """
    Back to the bookmark.
    Your hint still counts as help. To go on without it, type again and then back.
    Every page has been performed. Type again for a new order.
    """
  expect marks(game.say("requests")) == "xx x x "
}

// Plays the commands that look ahead.
import ../helpers { drawn_letters }

test "aim alone prints every outlook, and changes nothing" {
  var game = Game.new()
  expect game.say("aim") == """
    Priest: 69639 ways.
    Prompter: 10080 ways.
    Doctor: 2674 ways.
    Conductor: 41 ways.
    Children: 5 ways.
    Critic: 2 ways.
    Mother: 10 ways.
    """
  expect marks(game.say("requests")) == "       "
  expect game == Game.new()
}

test "partway through an order, aim alone shows which requests are lost" {
  var game = game_after(["f g"])
  expect game.say("aim") == """
    Priest: 2571 ways.
    Prompter: 1260 ways.
    Doctor: no way since page G. Take back 1 page.
    Conductor: no way since page G. Take back 1 page.
    Children: no way since page G. Take back 1 page.
    Critic: no way since page G. Take back 1 page.
    Mother: no way since page G. Take back 1 page.
    """
}

test "a complete order has either granted a request or lost it, whatever was granted before" {
  var game = game_after(["fhibgceda", "again", "fbihedagc"])
  expect game.say("aim") == """
    Priest: granted by this order.
    Prompter: granted by this order.
    Doctor: granted by this order.
    Conductor: granted by this order.
    Children: granted by this order.
    Critic: no way since page B. Take back 8 pages.
    Mother: granted by this order.
    """
}

test "the aim's outlook follows each change of the order" {
  var game = Game.new()
  expect game.say("AIM Critic") == "Critic: 2 ways."
  expect game.say("undo") == "No page has been handed back yet."
  expect game.last_row("f b e") == "Critic: no way since page B. Take back 2 pages."
  expect game.last_row("undo") == "Critic: no way since page B. Take back 1 page."
  expect game.last_row("again") == "Critic: 2 ways."
  expect game.last_row("f h i b e") == "Critic: 1 way."
  expect game.last_row("g c d a") == "Critic: granted by this order."
  expect game.last_row("again") == "Critic: 2 ways."
  _ = game.say("aim off")
  expect game.last_row("f") == "Performed: F. In the orchestra: A B C D E G H I."
}

test "rewind takes back as many pages as the outlook says, just as undo would" {
  var game = game_after(["aim critic", "f b e"])
  var undone = copy game
  _ = undone.play(["undo", "undo"])
  expect game.say("Rewind") == """
    Pages B and E blow away again, and everyone forgets them.
    Performed: F. In the orchestra: A B C D E G H I.
    Critic: 2 ways.
    """
  expect game == undone
}

test "rewind can take back every page" {
  var game = game_after(["abcdefghi", "aim mother"])
  expect game.say("rewind") == """
    Pages A, B, C, D, E, F, G, H and I blow away again, and everyone forgets them.
    In the orchestra: A B C D E F G H I.
    Mother: 10 ways.
    """
}

test "with no aim, or with a way left, rewind changes nothing and says why" {
  (aim, pages, reason) = each(
    ("aim off", "f b", "You aren't aiming at any request"),
    ("aim critic", "f", "There is still a way to please the critic"),
    ("aim critic", "fhibgceda", "This order already pleases the critic"),
  )
  var game = game_after([aim, pages])
  before = copy game
  expect game.say("rewind") == "{reason}, so nothing was taken back."
  expect game == before
}

test "hint prints the outlook if there's no way, and a page once rewind has found one" {
  var game = game_after(["AIM Critic", "f b e"])
  expect game.say("Hint") == "Critic: no way since page B. Take back 2 pages."
  _ = game.say("undo")
  expect game.say("rewind") == """
    Page B blows away again, and everyone forgets it.
    Performed: F. In the orchestra: A B C D E G H I.
    Critic: 2 ways.
    """
  expect game.say("rewind").ends_with("so nothing was taken back.")
  expect game.say("hint") == "Try page H, which leaves 2 ways."
  expect game.last_row("h") == "Critic: 2 ways."
}

test "with no aim, hint aims at the first request that isn't granted" {
  var game = Game.new()
  expect game.say("hint") == "Aiming at the priest.\nTry page F, which leaves 14741 ways."
  expect game.last_row("e") == "Priest: no way since page E. Take back 1 page."
  expect game.last_row("again") == "Priest: 69639 ways."
  _ = game.say("aim off")
  expect game.last_row("f") == "Performed: F. In the orchestra: A B C D E G H I."
}

test "from any position, rewinding and then following each hint grants the aim" (
  request: Request,
  seed: u64,
  page_count: u8,
) {
  var game = game_after([drawn_letters(seed, page_count), "aim {request.name}", "rewind"])
  while game.say("hint").strip_prefix("Try page ") is some(advice) {
    expect game.say(advice[..1]).starts_with("Page {advice[..1]}: ")
  }

  expect game.say("hint") == "{request.title()}: granted by this order."
  expect marks(game.say("requests"))[Int(request)] is 'h' | 'x'
}

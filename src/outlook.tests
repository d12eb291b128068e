// Plays the commands that look ahead.
import random
import ./game { Game }

fn Game.say(edit self, line: Str) -> Text { @respond(line).join("\n") }

// The rest of the reply is as it would be with no aim.
fn Game.last_row(edit self, line: Str) -> Text { @respond(line).last() else panic("no reply") }

test "aim alone prints every outlook, and changes nothing" {
  var game = Game.new()
  expect game.say("aim") == """
    Priest: 69639 ways.
    Prompter: 10080 ways.
    Doctor: 2674 ways.
    Conductor: 41 ways.
    Children: 5 ways.
    Critic: 2 ways.
    Mother: 10 ways.
    """
  expect game.say("requests").count("[ ]") == 7
  expect game == Game.new()
}

test "a complete order has either granted a request or lost it, whatever was granted before" {
  var game = Game.new()
  for line in ["fhibgceda", "again", "fbihedagc"] { _ = game.say(line) }
  expect game.say("aim") == """
    Priest: granted by this order.
    Prompter: granted by this order.
    Doctor: granted by this order.
    Conductor: granted by this order.
    Children: granted by this order.
    Critic: no way since page B. Take back 8 pages.
    Mother: granted by this order.
    """
}

test "the aim's outlook follows each change of the order" {
  var game = Game.new()
  expect game.say("AIM Critic") == "Critic: 2 ways."
  expect game.say("undo") == "No page has been handed back yet."
  expect game.last_row("f b e") == "Critic: no way since page B. Take back 2 pages."
  expect game.last_row("undo") == "Critic: no way since page B. Take back 1 page."
  expect game.last_row("again") == "Critic: 2 ways."
  expect game.last_row("f h i b e") == "Critic: 1 way."
  expect game.last_row("g c d a") == "Critic: granted by this order."
  expect game.last_row("again") == "Critic: 2 ways."
  _ = game.say("aim off")
  expect game.last_row("f") == "Performed: F. In the orchestra: A B C D E G H I."
}

test "rewind takes back as many pages as the outlook says, just as undo would" {
  var game = Game.new()
  for line in ["aim critic", "f b e"] { _ = game.say(line) }
  var undone = copy game
  for _ in 0..2 { _ = undone.say("undo") }
  expect game.say("Rewind") == """
    Pages B and E blow away again, and everyone forgets them.
    Performed: F. In the orchestra: A B C D E G H I.
    Critic: 2 ways.
    """
  expect game == undone
}

test "rewind can take back every page" {
  var game = Game.new()
  for line in ["abcdefghi", "aim mother"] { _ = game.say(line) }
  expect game.say("rewind") == """
    Pages A, B, C, D, E, F, G, H and I blow away again, and everyone forgets them.
    In the orchestra: A B C D E F G H I.
    Mother: 10 ways.
    """
}

test "with no aim, or with a way left, rewind changes nothing and says why" {
  (aim, pages, reason) = each(
    ("aim off", "f b", "You aren't aiming at any request"),
    ("aim critic", "f", "There is still a way to please the critic"),
    ("aim critic", "fhibgceda", "This order already pleases the critic"),
  )
  var game = Game.new()
  for line in [aim, pages] { _ = game.say(line) }
  before = copy game
  expect game.say("rewind") == "{reason}, so nothing was taken back."
  expect game == before
}

test "hint prints the outlook if there's no way, and a page once rewind has found one" {
  var game = Game.new()
  for line in ["AIM Critic", "f b e"] { _ = game.say(line) }
  expect game.say("Hint") == "Critic: no way since page B. Take back 2 pages."
  _ = game.say("undo")
  expect game.say("rewind") == """
    Page B blows away again, and everyone forgets it.
    Performed: F. In the orchestra: A B C D E G H I.
    Critic: 2 ways.
    """
  expect game.say("rewind").ends_with("so nothing was taken back.")
  expect game.say("hint") == "Try page H, which leaves 2 ways."
  expect game.last_row("h") == "Critic: 2 ways."
}

test "with no aim, hint aims at the first request that isn't granted" {
  var game = Game.new()
  expect game.say("hint") == "Aiming at the priest.\nTry page F, which leaves 14741 ways."
  expect game.last_row("e") == "Priest: no way since page E. Take back 1 page."
  expect game.last_row("again") == "Priest: 69639 ways."
  _ = game.say("aim off")
  expect game.last_row("f") == "Performed: F. In the orchestra: A B C D E G H I."
}

test "from any position, rewinding and then following each hint grants the aim" (
  request: Request,
  seed: u64,
  page_count: u8,
) {
  var game = Game.new(), rng = random.new(seed), letters = Page.all.map(page => page.name)
  rng.shuffle(edit letters)
  for line in [letters.first_items(page_count % 10).join(""), "aim {request.name}", "rewind"] {
    _ = game.say(line)
  }

  while game.say("hint").strip_prefix("Try page ") is some(advice) {
    expect game.say(advice[..1]).starts_with("Page {advice[..1]}: ")
  }

  expect game.say("hint") == "{request.title()}: granted by this order."
  expect game.say("requests").contains("] {request.wish.first_bytes(30)}")
  expect not game.say("requests").contains("[ ] {request.wish.first_bytes(30)}")
}

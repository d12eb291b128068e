import ../helpers { expect_in_order, order_of }

test "a question mark, an empty line and a lone comma each print the help" {
  expect reply([each("?", "", ",")]) == reply(["help"])
}

test "the help gives the rule for the other one" {
  expect_in_order(reply(["help"]), [
    "\"The other one\" takes the latest singer who isn't in its line.",
    "If the line has no singer yet, it passes over the latest singer",
    "\"The other man\" does the same, counting men alone.",
  ])
  expect reply(["help"]).lines().all(row => row.size <= 80)
}

test "the help gives the commands that look ahead, and explains the mark for a helped request" {
  expect_in_order(reply(["help"]), [
    "aim count", "aim critic", "aim off", "hint ask", "rewind take back", "[h], for helped",
  ])
}

test "the help's list of commands gives bookmark and back on one row" {
  expect reply(["help"]).lines().filter(row => row.starts_with("  ") and row.contains("bookmark"))
    == ["  bookmark      keep your place, and type back to return to it"]
}

test "the welcome and the help say that a bookmark remembers help" {
  expect paragraph_on_hints(each(Game.new().welcome().join("\n"), reply(["help"]))) == """
    Once hint has named a page, and until you type again, the requests that you
    grant are marked [h], for helped. Grant one without help, and its h turns to x.
    If you keep a bookmark while helped, going back to it makes you helped again.
    """
}

test "the help's paragraph on hints names every command that changes whether I'm helped" (
  command: Command,
) {
  line = spelled(command)
  order = order_of("fhibgce")  // It has a way for the critic, and few orders are left to count.
  bookmarks: List<Place?> = [
    none,
    Place { order, aim: :critic, is_helped: false },
    Place { order, aim: :critic, is_helped: true },
  ]
  for is_helped in [false, true] {
    for bookmark in bookmarks {
      var game = Game { place: Place { order, aim: :critic, is_helped }, bookmark }
      _ = game.respond(line)
      if game.place.is_helped != is_helped {
        words = paragraph_on_hints(help).words().map(word => "{word.trim_chars(punctuation)}")
        expect words.has("{line.cut(' ').0}")
      }
    }
  }
}

fn spelled(command: Command) -> Text {
  match command {
    :hand_back(pages) => letters(pages)
    :why(:last_page) => "why"
    :why(:page(page)) => "why {page.name}"
    :why(:line(label)) => "why {label.page.name}{label.line_number}"
    :pages => "pages"
    :stage => "stage"
    :note => "note"
    :requests => "requests"
    :outlooks => "aim"
    :aim(:at(request)) => "aim {request.name}"
    :aim(:off) => "aim off"
    :aim(:unknown) => "aim tenor"
    :hint => "hint"
    :rewind => "rewind"
    :undo => "undo"
    :again => "again"
    :bookmark => "bookmark"
    :back => "back"
    :help => "help"
    :quit => "quit"
  }
}

fn paragraph_on_hints(text: Str) -> Text {
  text.split_text("\n\n").first_where(paragraph => paragraph.contains("[h]"))
    else panic("no paragraph explains [h]")
}

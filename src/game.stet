// Answers each of the player's commands.
part game/aims, game/aims_rules
part game/bookmark, game/bookmark_rules
part game/help
part game/marks, game/marks_rules
part game/pages, game/pages_rules
part game/questions, game/questions_rules

import ./affairs
import ./cast { Prop, Singer }
import ./commands { Aim, Command, Passage }
import ./explanation
import ./outlook { is_last_chance }
import ./performance { Performance, perform }
import ./program_note
import ./prose
import ./requests { Request }
import ./running_order { RunningOrder }
import ./script { Page }
import ./transcript

const nothing_performed = "No page has been handed back yet."

// Where the player has got to. A bookmark keeps all of it.
type Place {
  order: RunningOrder = RunningOrder.new(),
  aim: Request? = none,
  is_helped: Bool = false,  // by a hint since the last `again`, or one that `back` brought with it
}

pub type Game {
  place: Place = Place {},
  bookmark: Place? = none,
  granted: Map<Request, Mark> = Map(),  // by any performance since the program started
  pub readonly is_over: Bool = false,
}

pub fn Game.new() -> Game { Game {} }

// Returns the lines to print.
pub fn Game.respond(edit self, line: Str) -> List<Text> {
  claim match (commands.parse(line), old @place.aim, old @bookmark) {
    (some(:rewind), some(request), _) =>
      is_last_chance(request, @place.order.pages, old @place.order.pages)
    (some(:back), _, some(bookmark)) => @place.order.pages == bookmark.order.pages
    else => @place.order.pages == pages_after(old @place.order.pages, commands.parse(line))
  }

  claim @is_over == (old @is_over or commands.parse(line) is some(:quit))

  claim if commands.parse(line) is some(:why(passage)) {
    answers_why(result, perform(@place.order), passage)
  }

  claim if commands.parse(line) is some(:note) and @place.order.is_complete() {
    result == program_note.write(perform(@place.order))
  }

  // Only handing back the last page grants a request, and nothing takes one away.
  claim match commands.parse(line) {
    some(:hand_back(batch))
      if @place.order.pages == (old @place.order).pages + batch and @place.order.is_complete() =>
        adds_grants(old @granted, perform(@place.order), old @place.is_helped, @granted)
    else => identical(@granted, old @granted)
  }

  claim match (commands.parse(line), old @bookmark) {
    (some(:back), some(bookmark)) => @place.aim == bookmark.aim
    else => @place.aim == aim_after(old @place.aim, old @granted, commands.parse(line))
  }

  // Only `bookmark` changes the bookmark.
  claim @bookmark == match commands.parse(line) {
    some(:bookmark) => some(@place)
    else => old @bookmark
  }

  // A performance is helped from when `hint` names a page, or `back` returns to a helped one, until
  // `again`.
  claim match commands.parse(line) {
    some(:hint) => gives_hint(old self, result, self)
    some(:again) => not @place.is_helped
    some(:back) if old @bookmark is some(bookmark) and bookmark.is_helped => @place.is_helped
    else => @place.is_helped == old @place.is_helped
  }

  command = commands.parse(line)
    else return ["That's neither a command nor a page from A to I. Type help for the commands."]

  match command {
    :hand_back(pages) => @hand_back(pages)
    :why(passage) => @explain(passage)
    :pages => @loose_pages()
    :stage => @describe_stage()
    :note => @print_note()
    :requests => @list_requests()
    :outlooks => @list_outlooks()
    :aim(aim) => [@take_aim(aim)]
    :hint => @hint()
    :rewind => @rewind()
    :undo => @undo()
    :again => @start_again()
    :bookmark => [@keep_place()]
    :back => @go_back()
    :help => help_rows()
    :quit => @quit()
  }
}

// Ends the reply to each change of the order.
fn Game.position(self) -> List<Text> {
  request = @place.aim else return [@progress()]
  [@progress(), outlook.describe(request, @place.order)]
}

fn Game.progress(self) -> Text {
  if @place.order.is_complete() {
    return "Every page has been performed. Type again for a new order."
  }

  loose = "In the orchestra: {letters(@place.order.loose())}."
  if @place.order.pages.is_empty() {
    loose
  } else {
    "Performed: {letters(@place.order.pages)}. {loose}"
  }
}

fn letters(pages: [Page]) -> Text { pages.map(page => page.letter).join(" ") }

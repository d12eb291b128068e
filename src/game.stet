// Answers each of the player's commands. A command's code is in a part under game/, and the rule
// that it keeps is beside that, in the part's `_rules` file.
part game_rules
part game/aims, game/aims_rules
part game/bookmark, game/bookmark_rules
part game/help
part game/marks, game/marks_rules
part game/pages, game/pages_rules
part game/questions, game/questions_rules

import ./affairs
import ./cast { Prop, Singer }
import ./commands { Aim, Command, Passage }
import ./explanation
import ./outlook { is_last_chance }
import ./performance { Performance, perform }
import ./program_note
import ./prose
import ./requests { Request }
import ./running_order { RunningOrder }
import ./script { Page }
import ./transcript

const nothing_performed = "No page has been handed back yet."

// Where the player has got to. A bookmark keeps all of it.
type Place {
  order: RunningOrder = RunningOrder.new(),
  aim: Request? = none,
  is_helped: Bool = false,  // by a hint since the last `again`, or one that `back` brought with it
}

pub type Game {
  place: Place = Place {},
  bookmark: Place? = none,
  granted: Map<Request, Mark> = Map(),  // by any performance since the program started
  pub readonly is_over: Bool = false,
}

pub fn Game.new() -> Game { Game {} }

// Returns the lines to print.
pub fn Game.respond(edit self, line: Str) -> List<Text> {
  claim match commands.parse(line) {
    some(command) => obeys(command, old self, result, self)
    none => identical(self, old self)
  }

  command = commands.parse(line)
    else return ["That's neither a command nor a page from A to I. Type help for the commands."]

  match command {
    :hand_back(pages) => @hand_back(pages)
    :why(passage) => @explain(passage)
    :pages => @loose_pages()
    :stage => @describe_stage()
    :note => @print_note()
    :requests => @list_requests()
    :outlooks => @list_outlooks()
    :aim(aim) => [@take_aim(aim)]
    :hint => @hint()
    :rewind => @rewind()
    :undo => @undo()
    :again => @start_again()
    :bookmark => [@keep_place()]
    :back => @go_back()
    :help => help_rows()
    :quit => @quit()
  }
}

// Ends the reply to each change of the order.
fn Place.summary(self) -> List<Text> {
  request = @aim else return [@progress()]
  [@progress(), outlook.describe(request, @order)]
}

fn Place.progress(self) -> Text {
  if @order.is_complete() {
    return "Every page has been performed. Type again for a new order."
  }

  loose = "In the orchestra: {letters(@order.loose())}."
  if @order.pages.is_empty() { loose } else { "Performed: {letters(@order.pages)}. {loose}" }
}

fn letters(pages: [Page]) -> Text { pages.map(page => page.letter).join(" ") }

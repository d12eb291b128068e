// Answers each of the player's commands.
part game/help
part game/marks, game/marks_rules
part game/pages, game/pages_rules
part game/questions, game/questions_rules

import ./affairs
import ./cast { Prop, Singer }
import ./commands { Aim, Command, Passage }
import ./explanation
import ./outlook { is_last_chance }
import ./performance { Performance, perform }
import ./program_note
import ./prose
import ./requests { Request }
import ./running_order { RunningOrder }
import ./script { Page }
import ./transcript

const nothing_performed = "No page has been handed back yet."

// Where the player has got to. A bookmark keeps all of it.
type Place {
  order: RunningOrder = RunningOrder.new(),
  aim: Request? = none,
  is_helped: Bool = false,  // by a hint since the last `again`, or one that `back` brought with it
}

pub type Game {
  place: Place = Place {},
  bookmark: Place? = none,
  granted: Map<Request, Mark> = Map(),  // by any performance since the program started
  pub readonly is_over: Bool = false,
}

pub fn Game.new() -> Game { Game {} }

// Returns the lines to print.
pub fn Game.respond(edit self, line: Str) -> List<Text> {
  claim match (commands.parse(line), old @place.aim, old @bookmark) {
    (some(:rewind), some(request), _) =>
      is_last_chance(request, @place.order.pages, old @place.order.pages)
    (some(:back), _, some(bookmark)) => @place.order.pages == bookmark.order.pages
    else => @place.order.pages == pages_after(old @place.order.pages, commands.parse(line))
  }

  claim @is_over == (old @is_over or commands.parse(line) is some(:quit))

  claim if commands.parse(line) is some(:why(passage)) {
    answers_why(result, perform(@place.order), passage)
  }

  claim if commands.parse(line) is some(:note) and @place.order.is_complete() {
    result == program_note.write(perform(@place.order))
  }

  // Only handing back the last page grants a request, and nothing takes one away.
  claim match commands.parse(line) {
    some(:hand_back(batch))
      if @place.order.pages == (old @place.order).pages + batch and @place.order.is_complete() =>
        adds_grants(old @granted, perform(@place.order), old @place.is_helped, @granted)
    else => identical(@granted, old @granted)
  }

  claim match (commands.parse(line), old @bookmark) {
    (some(:back), some(bookmark)) => @place.aim == bookmark.aim
    else => @place.aim == aim_after(old @place.aim, old @granted, commands.parse(line))
  }

  // Only `bookmark` changes the bookmark.
  claim @bookmark == match commands.parse(line) {
    some(:bookmark) => some(@place)
    else => old @bookmark
  }

  // A performance is helped from when `hint` names a page, or `back` returns to a helped one, until
  // `again`.
  claim match commands.parse(line) {
    some(:hint) => gives_hint(old self, result, self)
    some(:again) => not @place.is_helped
    some(:back) if old @bookmark is some(bookmark) and bookmark.is_helped => @place.is_helped
    else => @place.is_helped == old @place.is_helped
  }

  command = commands.parse(line)
    else return ["That's neither a command nor a page from A to I. Type help for the commands."]

  match command {
    :hand_back(pages) => @hand_back(pages)
    :why(passage) => @explain(passage)
    :pages => @loose_pages()
    :stage => @describe_stage()
    :note => @print_note()
    :requests => @list_requests()
    :outlooks => Request.all.map(request => outlook.describe(request, @place.order))
    :aim(aim) => [@take_aim(aim)]
    :hint => @hint()
    :rewind => @rewind()
    :undo => @undo()
    :again => @start_again()
    :bookmark => [@keep_place()]
    :back => @go_back()
    :help => help_rows()
    :quit => @quit()
  }
}

// Nothing calls this. It proves that no commands between `bookmark` and `back` can lose the
// player's place or hide the help that led there, and that neither command changes what's granted.
pub fn keeps_my_place(take game: Game, bookmark: Str, between: [Text], back: Str) -> Bool {
  require commands.parse(bookmark) is some(:bookmark), commands.parse(back) is some(:back)
  require between.all(line => commands.parse(line) is not some(:bookmark))
  claim result

  var played = copy game
  _ = played.respond(bookmark)
  if played.granted != game.granted { return false }

  spec kept = played.bookmark
  for line in between {
    invariant played.bookmark == kept

    _ = played.respond(line)
  }

  away = copy played
  _ = played.respond(back)
  played.place.order.pages == game.place.order.pages
    and played.place.aim == game.place.aim
    and played.granted == away.granted
    and (played.place.is_helped or not (game.place.is_helped or away.place.is_helped))
}

// Nothing calls this. It proves that `back` warns of help just when the player is helped, and that
// a player who does as the warning says is helped no longer.
pub fn warns_me_of_help(take game: Game, back: Str, again: Str) -> Bool {
  require commands.parse(back) is some(:back), commands.parse(again) is some(:again)
  require game.bookmark is not none
  claim result

  var played = copy game
  rows = played.respond(back)
  was_helped = played.place.is_helped
  if rows.has("A hint helped you to this bookmark. Type again to start afresh without help.") {
    _ = played.respond(again)
  } else if rows.has(
    "Your hint still counts as help. To go on without it, type again and then back."
  ) {
    _ = played.respond(again)
    _ = played.respond(back)
  } else {
    return not was_helped
  }

  was_helped and not played.place.is_helped
}

spec fn aim_after(aim: Request?, granted: Map<Request, Mark>, command: Command?) -> Request? {
  match command {
    some(:aim(:at(request))) => request
    some(:aim(:off)) => none
    some(:hint) if aim is none => Request.all.first_where(request => not granted.has(request))
    else => aim
  }
}

// The reply ends by naming a page whenever the aim has a hint, and only then is it help.
spec fn gives_hint(before: Game, rows: [Text], after: Game) -> Bool {
  request = after.place.aim else return after.place.is_helped == before.place.is_helped
  match outlook.hint(request, after.place.order) {
    some(hint) => rows.last() == hint.advice() and after.place.is_helped
    none => rows.last() == outlook.describe(request, after.place.order)
      and after.place.is_helped == before.place.is_helped
  }
}

fn Game.take_aim(edit self, aim: Aim) -> Text {
  match aim {
    :at(request) => {
      @place.aim = request
      outlook.describe(request, @place.order)
    }
    :off => {
      @place.aim = none
      "You aren't aiming at any request now."
    }
    :unknown => "You can aim at {prose.series(Request.all.map(request => "{request.name}"), "or")}."
  }
}

fn Game.hint(edit self) -> List<Text> {
  claim @place.aim == aim_after(old @place.aim, @granted, :hint)
  claim gives_hint(old self, result, self)

  request = @place.aim
    else Request.all.first_where(request => not @granted.has(request))
    else return ["All the requests have been granted."]
  chosen: List<Text> = if @place.aim is none { ["Aiming at the {request.name}."] } else { [] }
  @place.aim = request

  hint = outlook.hint(request, @place.order)
    else return chosen + [outlook.describe(request, @place.order)]
  @place.is_helped = true
  chosen + [hint.advice()]
}

fn Game.rewind(edit self) -> List<Text> {
  claim match @place.aim {
    some(request) => is_last_chance(request, @place.order.pages, old @place.order.pages)
    none => @place.order.pages == old @place.order.pages
  }

  request = @place.aim else return ["You aren't aiming at any request, so nothing was taken back."]
  match outlook.of(request, @place.order) {
    :ways(_) => ["There is still a way to please the {request.name}, so nothing was taken back."]
    :granted => ["This order already pleases the {request.name}, so nothing was taken back."]
    :lost(pages) => {
      for taken in 0..pages.size {
        invariant @place.order.pages
          == (old @place.order.pages)[..(old @place.order.pages).size - taken]

        _ = @place.order.take_back()
      }

      [blown_away(pages)] + @position()
    }
  }
}

fn Game.keep_place(edit self) -> Text {
  @bookmark = @place
  if @place.order.pages.is_empty() { return "Bookmarked: the start." }
  "Bookmarked: {letters(@place.order.pages)}."
}

fn Game.go_back(edit self) -> List<Text> {
  bookmark = @bookmark else return ["There is no bookmark."]

  // Help is merged, and not restored. If `back` could forget a hint, it would lead to an [x].
  @place = Place { ..bookmark, is_helped: bookmark.is_helped or @place.is_helped }

  warning: List<Text> = if bookmark.is_helped {
    ["A hint helped you to this bookmark. Type again to start afresh without help."]
  } else if @place.is_helped {
    ["Your hint still counts as help. To go on without it, type again and then back."]
  } else {
    []
  }

  ["Back to the bookmark."] + warning + @position()
}

// Ends the reply to each change of the order.
fn Game.position(self) -> List<Text> {
  request = @place.aim else return [@progress()]
  [@progress(), outlook.describe(request, @place.order)]
}

fn Game.progress(self) -> Text {
  if @place.order.is_complete() {
    return "Every page has been performed. Type again for a new order."
  }

  loose = "In the orchestra: {letters(@place.order.loose())}."
  if @place.order.pages.is_empty() {
    loose
  } else {
    "Performed: {letters(@place.order.pages)}. {loose}"
  }
}

fn letters(pages: [Page]) -> Text { pages.map(page => page.letter).join(" ") }

// Plays a drawn mix of commands, and compares every reply with a plain version of the game.
import random
import ./game { Game }
import ./model { flawless_orders, model_of, series }
import ./model_text {
  checkbox_text, lines_on, note_text, performed_text, stage_text, text_of, why_text, written_text,
}
import ./script { Page }

type Batch = List<Page> where 1 <= it.size <= 3
type LineNumber = Int where 0 <= it <= 4

// Between them they grant every request, which drawn orders almost never do.
table Favorite | pages: Str {
  wedding      | "acdifbegh"
  tragedy      | "fhibgceda"
  comedy       | "fbihedagc"
}

// The requests that a session aims at. Their ways are all flawless orders, which are few. The model
// is too slow to count the other requests' ways.
table FlawlessRequest | title: Str  | wish_number: Size {
  conductor           | "Conductor" | 3
  children            | "Children"  | 4
  critic              | "Critic"    | 5
  mother              | "Mother"    | 6
}

// Each flawless order, and whether it grants each request.
const flawless: List<(List<Page>, List<Bool>)> =
  flawless_orders([]).map(pages => (pages, model_of(pages).requests().map(request => request.1)))

fn ways_for(aim: FlawlessRequest, start: [Page]) -> Int {
  flawless.count(((pages, grants)) => pages[..start.size] == start and grants[aim.wish_number])
}

fn ways_text(count: Int) -> Text {
  if count == 1 { "1 way" } else { "{count} ways" }
}

type Step =
  | hand_back(Batch)  // It's often refused.
  | hand_back_loose(seed: u8, is_all: Bool)
  | start_over_with(Favorite)
  | follow_hints(FlawlessRequest)  // to the end
  | aim(FlawlessRequest)
  | aim_off
  | aim_at_nobody
  | hint(fallback: FlawlessRequest, is_followed: Bool)
  | rewind
  | undo
  | again
  | bookmark
  | back
  | why
  | why_page(Page)
  | why_line(Page, LineNumber)
  | pages
  | note
  | nonsense

type Steps = List<Step> where it.size <= 30
type FewSteps = List<Step> where it.size <= 6

// The real game, and beside it all that the plain one remembers.
type Session {
  game: Game = Game.new(),
  order: List<Page> = [],
  granted: List<Text> = [],
  granted_unhelped: List<Text> = [],
  aim: FlawlessRequest? = none,
  is_helped: Bool = false,
  bookmark: (List<Page>, FlawlessRequest?)? = none,
  was_helped_at_bookmark: Bool = false,
}

test "every reply in a drawn session is the model's" (steps: Steps) {
  var session = Session {}
  for step in steps {
    session.play(step)
    session.expect_state()
  }

  session.quit()
}

// Few of the sessions above return to a bookmark and then finish, which is when the marks show.
test "every reply is the model's in a session that goes back and plays to the end" (
  opening: FewSteps,
  detour: FewSteps,
  seed: u8,
) {
  var session = Session {}
  for step in opening + [:bookmark] + detour + [:back, :why, :hand_back_loose(seed, true), :back] {
    session.play(step)
    session.expect_state()
  }
}

test "every reply is the model's in a session that grants every request" {
  var session = Session {}
  for favorite in Favorite.all {
    steps: List<Step> = [
      :start_over_with(favorite),
      :pages,
      :hand_back([:a]),
      :undo,
      :note,
      :hand_back_loose(0, true),
      :note,
    ]
    for step in steps {
      session.play(step)
      session.expect_state()
    }
  }

  expect session.granted.size == 7
  session.quit()
}

fn Session.play(edit self, step: Step) {
  match step {
    :hand_back(batch) => @hand_back(batch)
    :hand_back_loose(seed, is_all) => {
      var rng = random.new(seed), loose = @loose()
      rng.shuffle(edit loose)
      if not loose.is_empty() {
        @hand_back(loose.first_items(if is_all { 9 } else { 1 }))
      }
    }
    :start_over_with(favorite) => {
      @play(:again)
      @hand_back(favorite.pages.char_list().filter_map(letter => Page.from_name("{letter}")))
    }
    :follow_hints(aim) => {
      @play(:aim(aim))
      @rewind()
      while not @loose().is_empty() { @hint(aim, true) }
    }
    :aim(aim) => {
      @aim = aim
      @expect_reply("aim {aim.name}", @outlook())
    }
    :aim_off => {
      @aim = none
      @expect_reply("aim off", "You aren't aiming at any request now.\n")
    }
    :aim_at_nobody => @expect_reply(
      "aim tenor",
      "You can aim at priest, prompter, doctor, conductor, children, critic or mother.\n",
    )
    :hint(fallback, is_followed) => @hint(fallback, is_followed)
    :rewind => @rewind()
    :undo => match @order.pop() {
      some(page) => @expect_reply(
        "undo",
        "Page {page.letter} blows away again, and everyone forgets it.\n{@position()}",
      )
      none => @expect_reply("undo", "No page has been handed back yet.\n")
    }
    :again => {
      @order = []
      @is_helped = false
      @expect_reply("again", "Another gust! The singers go back to their places.\n{@position()}")
    }
    :bookmark => {
      @bookmark = (@order, @aim)
      @was_helped_at_bookmark = @is_helped
      place = if @order.size == 0 { "the start" } else { letters(@order) }
      @expect_reply("bookmark", "Bookmarked: {place}.\n")
    }
    :back => match @bookmark {
      some((order, aim)) => {
        @order = order
        @aim = aim
        if @was_helped_at_bookmark { @is_helped = true }
        @expect_reply("back", "Back to the bookmark.\n{@warning()}{@position()}")
      }
      none => @expect_reply("back", "There is no bookmark.\n")
    }
    :why => match @order.last() {
      some(page) => @expect_reply("why", @why(page, none))
      none => @expect_reply("why", "No page has been handed back yet.\n")
    }
    :why_page(page) => @expect_reply("why {page.name}", @why(page, none))
    :why_line(page, number) => @expect_reply("why {page.name}{number}", @why(page, number))
    :pages if @loose().is_empty() => @expect_reply("pages", @progress())
    :pages => @expect_reply("pages", @loose().map(page => written_text(page)).join(""))
    :note if @loose().is_empty() => @expect_reply("note", note_text(model_of(@order), @order))
    :note =>
      @expect_reply("note", "The printer is waiting for the rest of the plot.\n{@progress()}")
    :nonsense => @expect_reply(
      "f b z",
      "That's neither a command nor a page from A to I. Type help for the commands.\n",
    )
  }
}

fn Session.expect_reply(edit self, typed: Str, expected: Str) {
  expect text_of(@game.respond(typed)) == expected
}

fn Session.expect_state(edit self) {
  model = model_of(@order)
  checkboxes = model.requests().map(((wish, _)) => @checkbox(wish))
  @expect_reply("requests", checkboxes.join(""))
  @expect_reply("stage", stage_text(model))
  expect not @game.is_over
}

fn Session.hand_back(edit self, batch: [Page]) {
  longer = @order + batch
  if Page.all.first_where(page => longer.count(other => other == page) > 1) is some(page) {
    @expect_reply(
      letters(batch),
      "Page {page.letter} can only be performed once, so nothing was handed back.\n",
    )
    return
  }

  @order = longer
  model = model_of(@order)
  var blocks = batch.map(page => performed_text(model, page))
  if @loose().is_empty() {
    earned = model.requests().filter(((_, is_granted)) => is_granted).map(((wish, _)) => "{wish}")
    known = if @is_helped { @granted } else { @granted_unhelped }
    fresh = earned.filter(wish => not known.has(wish))
    for wish in fresh { @granted.push_unique(wish) }
    if not @is_helped { @granted_unhelped += fresh }
    score = if @granted.size == 7 {
      "Bravissimo! Every request has been granted, and even the wind applauds.\n"
    } else {
      "Requests granted: {@granted.size} of 7. Type requests to see them all.\n"
    }

    blocks += [note_text(model, @order), fresh.map(wish => @checkbox(wish)).join("") + score]
  }

  @expect_reply(letters(batch), (blocks + [@position()]).join("\n"))
}

// If the game would choose an aim that the model can't count, this aims at `fallback` first.
fn Session.hint(edit self, fallback: FlawlessRequest, is_followed: Bool) {
  var chosen = ""
  if @aim is none {
    wanted = model_of([]).requests().find_where(((wish, _)) => not @granted.has(wish)) else {
      @expect_reply("hint", "All the requests have been granted.\n")
      return
    }

    @aim = FlawlessRequest.all.first_where(aim => aim.wish_number == wanted)
    match @aim {
      some(aim) => chosen = "Aiming at the {aim.name}.\n"
      none => @play(:aim(fallback))
    }
  }

  aim = @aim else panic("there's an aim by now")
  if @loose().is_empty() or @lost_at(aim) is not none {
    @expect_reply("hint", chosen + @outlook())
    return
  }

  page = @loose().sorted_by(page => (-ways_for(aim, @order + [page]), page.letter))[0]
  left = ways_text(ways_for(aim, @order + [page]))
  @expect_reply("hint", "{chosen}Try page {page.letter}, which leaves {left}.\n")
  @is_helped = true
  if is_followed { @hand_back([page]) }
}

fn Session.rewind(edit self) {
  aim = @aim else {
    @expect_reply("rewind", "You aren't aiming at any request, so nothing was taken back.\n")
    return
  }

  at = @lost_at(aim) else {
    reason = if @loose().is_empty() {
      "This order already pleases"
    } else {
      "There is still a way to please"
    }

    @expect_reply("rewind", "{reason} the {aim.name}, so nothing was taken back.\n")
    return
  }

  gone = @order.split_off(at).map(page => "{page.letter}")
  @expect_reply("rewind", match gone {
    [page] => "Page {page} blows away again, and everyone forgets it.\n{@position()}"
    else => "Pages {series(gone)} blow away again, and everyone forgets them.\n{@position()}"
  })
}

fn Session.why(self, page: Page, number: Int?) -> Text {
  lines = lines_on(model_of(@order), page)
  if lines.is_empty() {
    return "Page {page.letter} hasn't been read, so its pronouns mean nothing yet.\n"
  }

  asked = number else return lines.map(line => why_text(line)).join("")
  line = lines.get(asked - 1) else return "Page {page.letter} has lines 1 to {lines.size}.\n"
  why_text(line)
}

fn Session.quit(edit self) {
  @expect_reply("quit", match @loose().size {
    0 => "The audience folds up its chairs.\n"
    1 => "Rain stops the opera, with 1 page unread.\n"
    else => "Rain stops the opera, with {@loose().size} pages unread.\n"
  })

  expect @game.is_over
}

fn Session.checkbox(self, wish: Str) -> Text {
  checkbox_text(wish, @granted.has(wish), not @granted_unhelped.has(wish))
}

fn Session.loose(self) -> List<Page> { Page.all.filter(page => not @order.has(page)) }

fn Session.progress(self) -> Text {
  match @order.size {
    0 => "In the orchestra: A B C D E F G H I.\n"
    9 => "Every page has been performed. Type again for a new order.\n"
    else => "Performed: {letters(@order)}. In the orchestra: {letters(@loose())}.\n"
  }
}

fn Session.warning(self) -> Text {
  if not @is_helped { return "" }
  if @was_helped_at_bookmark {
    "A hint helped you to this bookmark. Type again to start afresh without help.\n"
  } else {
    "Your hint still counts as help. To go on without it, type again and then back.\n"
  }
}

fn Session.position(self) -> Text { @progress() + @outlook() }

// The position of the earliest page after which the aim had no way.
fn Session.lost_at(self, aim: FlawlessRequest) -> Size? {
  List.filled_by(@order.size, at => ways_for(aim, @order[..at + 1])).find(0)
}

fn Session.outlook(self) -> Text {
  aim = @aim else return ""
  if @lost_at(aim) is some(at) {
    pages = if at == @order.size - 1 { "1 page" } else { "{@order.size - at} pages" }
    return "{aim.title}: no way since page {@order[at].letter}. Take back {pages}.\n"
  }

  if @loose().is_empty() { return "{aim.title}: granted by this order.\n" }
  "{aim.title}: {ways_text(ways_for(aim, @order))}.\n"
}

fn letters(pages: [Page]) -> Text { pages.map(page => page.letter).join(" ") }

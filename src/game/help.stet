// The welcome, `help` and `quit`.
part of game

const help = """
    f, or f b h   hand pages back to the narrator, who reads them at once
    pages         look at the pages that are still in the orchestra
    why           ask what the last page's pronouns meant (or why b, or why b2)
    stage         see who holds, loves and has forgiven what
    note          read the program note, once every page has been performed
    requests      see which endings the audience is hoping for
    aim           count the ways that are left to grant each request
    aim critic    aim at a request, and follow its ways as you play (or aim off)
    hint          ask which page leaves your aim the most ways
    rewind        take back just enough pages to have a way to your aim again
    undo, again   take back the last page, or all of them
    bookmark      keep your place, and type back to return to it
    help, quit

  Once hint has named a page, and until you type again, the requests that you
  grant are marked [h], for helped. Grant one without help, and its h turns to x.
  If you keep a bookmark while helped, going back to it makes you helped again.

  A pronoun takes the most recently mentioned man, woman or prop that isn't
  already in its line. "The other one" takes the latest singer who isn't in its
  line. If the line has no singer yet, it passes over the latest singer, and takes
  the one before. "The other man" does the same, counting men alone.
  """

pub fn Game.welcome(self) -> List<Text> {
  cast = Singer.all.map(singer => "{singer.title} ({singer.billing})")
  props = Prop.all.map(prop => "{prop.title}")
  prose.blocks([
    ["PAGES IN THE WIND"],
    prose.paragraph(
      "",
      "A gust has scattered the narrator's script across the orchestra. Hand the pages back in any "
        + "order, and the singers will do whatever they hear. They are {prose.series(cast)}. "
        + "On the grass lie {prose.series(props)}.",
    ),
    @loose_pages(),
    help_rows(),
  ])
}

fn help_rows() -> List<Text> { help.lines().map(row => "{row}") }

fn Game.quit(edit self) -> List<Text> {
  @is_over = true
  if @place.order.is_complete() { return ["The audience folds up its chairs."] }
  ["Rain stops the opera, with {@place.order.loose().size.with_noun("page", "pages")} unread."]
}

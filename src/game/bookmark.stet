// `bookmark` and `back`.
part of game

fn Game.keep_place(edit self) -> Text {
  claim keeps_place(old self, self)

  @bookmark = @place
  if @place.order.pages.is_empty() { return "Bookmarked: the start." }
  "Bookmarked: {letters(@place.order.pages)}."
}

fn Game.go_back(edit self) -> List<Text> {
  claim goes_back(old self, self)

  bookmark = @bookmark else return ["There is no bookmark."]

  // Help alone is merged, and not restored, so that `back` never forgets a hint.
  @place = Place { ..bookmark, is_helped: bookmark.is_helped or @place.is_helped }

  warning: List<Text> = if bookmark.is_helped {
    ["A hint helped you to this bookmark. Type again to start afresh without help."]
  } else if @place.is_helped {
    ["Your hint still counts as help. To go on without it, type again and then back."]
  } else {
    []
  }

  ["Back to the bookmark."] + warning + @place.summary()
}

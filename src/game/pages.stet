// Handing pages back, `undo` and `again`.
part of game

fn Game.hand_back(edit self, pages: [Page]) -> List<Text> {
  claim hands_back(pages, old self, self)

  already_read = @place.order.pages.size
  @place.order.hand_back(pages) catch repeated {
    return ["Page {repeated.page.letter} can only be performed once, so nothing was handed back."]
  }

  show = perform(@place.order)
  var parts = show.scenes[already_read..].map(scene => transcript.performed(scene))
  if @place.order.is_complete() { parts += [program_note.write(show), @grant_requests(show)] }
  prose.blocks(parts + [@place.summary()])
}

fn Game.undo(edit self) -> List<Text> {
  claim undoes(old self, self)

  page = @place.order.take_back() else return [nothing_performed]
  [blown_away([page])] + @place.summary()
}

fn Game.start_again(edit self) -> List<Text> {
  claim starts_again(old self, self)

  @place.order = RunningOrder.new()
  @place.is_helped = false
  ["Another gust! The singers go back to their places."] + @place.summary()
}

fn blown_away(pages: [Page]) -> Text {
  names = prose.series(pages.map(page => "{page.letter}"))
  if pages.size == 1 {
    return "Page {names} blows away again, and everyone forgets it."
  }

  "Pages {names} blow away again, and everyone forgets them."
}

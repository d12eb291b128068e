// `why`, `stage`, `pages` and `note`, which ask about the performance and change nothing.
part of game

fn Game.explain(self, passage: Passage) -> List<Text> {
  claim answers_why(result, perform(@place.order), passage)

  show = perform(@place.order)
  page = match passage {
    :last_page => @place.order.pages.last() else return [nothing_performed]
    :page(asked) => asked
    :line(label) => label.page
  }

  // No page is performed twice, so the first scene that has this one is the only one.
  scene = show.scenes.first_where(scene => scene.page == page)
    else return ["Page {page.letter} hasn't been read, so its pronouns mean nothing yet."]
  :line(label) = passage else return scene.beats.flat_map(beat => explanation.explain(beat))
  beat = scene.beats.first_where(beat => beat.label == label)
    else return ["Page {page.letter} has lines 1 to {scene.beats.size}."]
  explanation.explain(beat)
}

fn Game.describe_stage(self) -> List<Text> {
  show = perform(@place.order)
  names = show.by_recency().map(candidate => "{candidate.title()}")
  recency = if names.is_empty() { "nothing yet" } else { names.join(", ") }
  affairs.describe(show.stage) + prose.paragraph("", "Mentioned, latest first: {recency}.")
}

fn Game.loose_pages(self) -> List<Text> {
  if @place.order.is_complete() { return [@place.progress()] }
  @place.order.loose().flat_map(page => transcript.written(page))
}

fn Game.print_note(self) -> List<Text> {
  claim answers_note(result, @place.order)

  if @place.order.is_complete() { return program_note.write(perform(@place.order)) }
  ["The printer is waiting for the rest of the plot.", @place.progress()]
}

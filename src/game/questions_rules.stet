// The rules that the questions keep. None of this runs.
part of game

// If the page or line has been performed, the answer is the explanation of just that.
spec fn answers_why(rows: [Text], show: Performance, passage: Passage) -> Bool {
  every at, scene in show.scenes {
    match passage {
      :last_page => if at == show.scenes.size - 1 {
        rows == scene.beats.flat_map(beat => explanation.explain(beat))
      }
      :page(page) => if scene.page == page {
        rows == scene.beats.flat_map(beat => explanation.explain(beat))
      }
      :line(label) => every beat in scene.beats {
        if beat.label == label { rows == explanation.explain(beat) }
      }
    }
  }
}

// Once the order is complete, the answer is the program note of its performance.
spec fn answers_note(rows: [Text], order: RunningOrder) -> Bool {
  if order.is_complete() { rows == program_note.write(perform(order)) }
}

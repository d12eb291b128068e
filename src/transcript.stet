// Shows the pages, both as they're written and as they were performed.
import ./performance { Beat, Label, Reading, Scene }
import ./prose
import ./script { Page }
import ./wording

const margin = "        "

pub fn written(page: Page) -> List<Text> {
  var rows: List<Text> = [heading(page)]
  for at, line in page.lines() {
    rows += numbered(Label { page, line_number: at + 1 }, line.text())
  }

  rows
}

pub fn performed(scene: Scene) -> List<Text> {
  [heading(scene.page)] + scene.beats.flat_map(beat => {
    numbered(beat.label, beat.line.fill(beat.readings.map(r => annotated(r)))) + reaction(beat)
  })
}

fn heading(page: Page) -> Text { "Page {page.letter}: {page.title}" }

pub fn numbered(label: Label, text: Str) -> List<Text> {
  prose.paragraph("  {label.text()}  ", text)
}

fn annotated(reading: Reading) -> Text {
  // The brackets have whoever the singers took a reference to mean, which is what `why` names.
  claim match (reading, reading.meaning()) {
    (:name(candidate), _) => result == candidate.title()
    (:reference(binding), some(meaning)) =>
      result == "{binding.reference.words} [{meaning.title()}]"
    (:reference(binding), none) => result == "{binding.reference.words} [???]"
  }

  match reading {
    :name(candidate) => candidate.title()
    :reference(binding) => "{binding.reference.words} [{reading.meaning()?.title() else "???"}]"
  }
}

fn reaction(beat: Beat) -> List<Text> {
  match beat.outcome {
    none => prose.paragraph("{margin}?? ", "{flag(beat)} Nobody moves.")
    some(:protested(protest)) => prose.paragraph("{margin}!! ", wording.protest(protest))
    some(:done(some(consequence))) => prose.paragraph(margin, wording.consequence(consequence))
    some(:done(none)) => []
  }
}

fn flag(beat: Beat) -> Text {
  unresolved = beat.readings.filter_map(reading => match reading {
    :reference(binding) if binding.antecedent is none => "\"{binding.reference.words}\""
    else => none
  })

  "No possible meaning for {prose.series(unresolved)}."
}

// Tells the player what each reference meant. It reports the bindings that the performance
// recorded, and resolves nothing itself.
import ./performance { Beat, Binding, Mention }
import ./prose
import ./transcript

pub fn explain(beat: Beat) -> List<Text> {
  reasons = beat.readings.filter_map(reading => {
    if reading is :reference(binding) { reason(binding) } else { none }
  })

  notes = if reasons.is_empty() { ["This line has only names."] } else { reasons }
  transcript.numbered(beat.place, beat.line.text())
    + notes.flat_map(note => prose.paragraph("      - ", note))
}

fn reason(binding: Binding) -> Text {
  words = "\"{binding.reference.words}\""
  noun = binding.reference.sought.name
  var exceptions = binding.ruled_out.map(other => "{other.title()} (already in this line)")
  if binding.passed_over is some(mention) {
    exceptions.push("{cited(mention)}, whom \"other\" passes over")
  }

  apart = if exceptions.is_empty() { "" } else { ", apart from {prose.series(exceptions)}" }
  match binding.antecedent {
    some(mention) => "{words} is {cited(mention)}, the most recently mentioned {noun}{apart}."
    none => "{words} has no possible meaning. No {noun} has been mentioned{apart}."
  }
}

fn cited(mention: Mention) -> Text { "{mention.candidate.title()} (in {mention.place.label()})" }

// Tells the player what each reference meant. It reports the bindings that the performance
// recorded, and resolves nothing itself.
import ./performance { Beat, Binding, Mention, Reading }
import ./prose
import ./transcript

const bullet = "      - "

pub fn explain(beat: Beat) -> List<Text> {
  spec written = transcript.numbered(beat.label, beat.line.text())
  claim if reasons(beat).is_empty() {
    result == written + prose.bulleted(bullet, ["This line has only names."])
  } else {
    result == written + prose.bulleted(bullet, reasons(beat))
  }

  found = reasons(beat)
  notes = if found.is_empty() { ["This line has only names."] } else { found }
  transcript.numbered(beat.label, beat.line.text()) + prose.bulleted(bullet, notes)
}

fn reasons(beat: Beat) -> List<Text> {
  // There's one for each of the line's references, in order.
  spec references = beat.readings.filter(reading => reading is :reference(_))
  claim result.size == references.size and every at, reading in references {
    reading is :reference(binding) and result[at] == reason(binding)
  }

  beat.readings.filter_map(reading => {
    if reading is :reference(binding) { reason(binding) } else { none }
  })
}

fn reason(binding: Binding) -> Text {
  // It names whoever the singers took the reference to mean and cites that mention, or says that
  // there was nobody. Then come those who were set aside, and nothing else.
  spec quoted = "\"{binding.reference.words}\""
  spec kind = binding.reference.sought.name
  claim match (Reading.reference(binding).meaning(), binding.antecedent?.label) {
    (some(meaning), some(label)) => result
      == "{quoted} is {meaning.title()} (in {label.text()}), "
        + "the most recently mentioned {kind}{apart(binding)}."
    (none, none) =>
      result == "{quoted} has no possible meaning. No {kind} has been mentioned{apart(binding)}."
    else => false
  }

  words = "\"{binding.reference.words}\""
  noun = binding.reference.sought.name
  match binding.antecedent {
    some(mention) =>
      "{words} is {cited(mention)}, the most recently mentioned {noun}{apart(binding)}."
    none => "{words} has no possible meaning. No {noun} has been mentioned{apart(binding)}."
  }
}

fn apart(binding: Binding) -> Text {
  // Nobody is said to be in the line unless they were ruled out, or passed over unless they were.
  // No binding in a performance has both.
  spec in_line = binding.ruled_out.map(other => "{other.title()} (already in this line)")
  claim match (binding.passed_over, binding.ruled_out.is_empty()) {
    (none, true) => result == ""
    (none, false) => result == ", apart from {prose.series(in_line)}"
    (some(Mention { candidate, label }), true) =>
      result == ", apart from {candidate.title()} (in {label.text()}), whom \"other\" passes over"
    (some(_), false) => true
  }

  var exceptions = binding.ruled_out.map(other => "{other.title()} (already in this line)")
  if binding.passed_over is some(mention) {
    exceptions.push("{cited(mention)}, whom \"other\" passes over")
  }

  if exceptions.is_empty() { "" } else { ", apart from {prose.series(exceptions)}" }
}

fn cited(mention: Mention) -> Text { "{mention.candidate.title()} (in {mention.label.text()})" }

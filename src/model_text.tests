// All that the game should print about a performance, worked out from the model alone. Each text
// ends with a newline.
import ./model { Model, ModelLine }
import ./script { Page }

pub fn text_of(rows: [Text]) -> Text { rows.map(row => "{row}\n").join("") }

// Fills rows of 80 columns, a word at a time.
pub fn wrapped(lead: Str, sentence: Str) -> Text {
  var text = "", row = "{lead}"
  for word in sentence.words() {
    if row.size > lead.size and row.size + 1 + word.size > 80 {
      text.add("{row}\n")
      row = " ".repeat(lead.size)
    }

    row.add(if row.size > lead.size { " {word}" } else { "{word}" })
  }

  "{text}{row}\n"
}

fn capitalized(text: Str) -> Text { text[..1].upper_ascii() + text[1..] }

fn numbered(line: ModelLine, text: Str) -> Text { wrapped("  {line.label}  ", capitalized(text)) }

pub fn lines_on(model: Model, page: Page) -> List<ModelLine> {
  model.lines.filter(line => line.label.starts_with(page.letter))
}

pub fn performed_text(model: Model, page: Page) -> Text {
  var text = "Page {page.letter}: {page.title}\n"
  for line in lines_on(model, page) {
    text.add(numbered(line, line.annotated))
    sign = match line.verdict {
      :done => ""
      :protested => "!! "
      :flagged => "?? "
    }

    if not line.reaction.is_empty() { text.add(wrapped("        {sign}", line.reaction)) }
  }

  text
}

pub fn why_text(line: ModelLine) -> Text {
  reasons = if line.reasons.is_empty() { ["This line has only names."] } else { line.reasons }
  numbered(line, line.written) + reasons.map(reason => wrapped("      - ", reason)).join("")
}

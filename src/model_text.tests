// All that the game should print about a performance, worked out from the model alone. Each text
// ends with a newline.
import ./model { Model, ModelLine, model_of, series }
import ./script { Page }

const singers: List<Text> = ["Lucinda", "Marietta", "Orlando", "Tonio"]
const props: List<Text> = ["the ring", "the dagger", "the elixir"]

pub fn text_of(rows: [Text]) -> Text { rows.map(row => "{row}\n").join("") }

// Fills rows of 80 columns, a word at a time.
pub fn wrapped(lead: Str, sentence: Str) -> Text {
  var text = "", row = "{lead}"
  for word in sentence.words() {
    if row.size > lead.size and row.size + 1 + word.size > 80 {
      text.add("{row}\n")
      row = " ".repeat(lead.size)
    }

    row.add(if row.size > lead.size { " {word}" } else { "{word}" })
  }

  "{text}{row}\n"
}

fn capitalized(text: Str) -> Text { text[..1].upper_ascii() + text[1..] }

fn numbered(line: ModelLine, text: Str) -> Text { wrapped("  {line.label}  ", capitalized(text)) }

pub fn lines_on(model: Model, page: Page) -> List<ModelLine> {
  model.lines.filter(line => line.label.starts_with(page.letter))
}

pub fn performed_text(model: Model, page: Page) -> Text {
  var text = heading(page)
  for line in lines_on(model, page) {
    text.add(numbered(line, line.annotated))
    sign = match line.verdict {
      :done => ""
      :protested => "!! "
      :flagged => "?? "
    }

    if not line.reaction.is_empty() { text.add(wrapped("        {sign}", line.reaction)) }
  }

  text
}

pub fn why_text(line: ModelLine) -> Text {
  reasons = if line.reasons.is_empty() { ["This line has only names."] } else { line.reasons }
  numbered(line, line.written) + reasons.map(reason => wrapped("      - ", reason)).join("")
}

pub fn affairs_text(model: Model) -> Text {
  var text = ""
  for singer in singers {
    var states: List<Text> = if model.is_dead(singer) { ["is dead"] } else { [] }
    states += model.endings("{singer} is married to ").map(spouse => "is married to {spouse}")
    states.push("loves {model.endings("{singer} loves ").first() else "nobody"}")
    held = props.filter(prop => model.facts.has("{singer} holds {prop}"))
    if not held.is_empty() { states.push("holds {series(held)}") }
    wrongs = model.endings("{singer} has ").map(wrong => " {singer} has {wrong}.")
    text.add(wrapped("  - ", "{singer} {series(states)}.{wrongs.join("")}"))
  }

  on_grass = props.filter(prop => not model.facts.any(fact => fact.ends_with("holds {prop}")))
  if on_grass.is_empty() { return text }
  text + wrapped("  - ", "Nobody holds {series(on_grass, "or")}.")
}

pub fn stage_text(model: Model) -> Text {
  names = if model.recent.is_empty() {
    "nothing yet"
  } else {
    model.recent.map(entry => entry.0).join(", ")
  }

  affairs_text(model) + wrapped("", "Mentioned, latest first: {names}.")
}

fn title_and_genre(model: Model) -> Text {
  wed = series(singers.filter(singer => model.is_married(singer)))
  dead = series(singers.filter(singer => model.is_dead(singer)))
  match (wed[..], dead[..]) {
    ("", "") => "Much Ado in a Light Breeze\nA misunderstanding"
    (_, "") => "The Marriage of {wed}\nA comedy"
    ("", _) => "The Death of {dead}\nA tragedy"
    else => "The Marriage of {wed}, or The Death of {dead}\nA melodrama"
  }
}

pub fn note_text(model: Model, pages: [Page]) -> Text {
  var acts: List<Text> = ["", "", ""], cuts = "", flagged = List<Text>()
  for at, page in pages {
    for line in lines_on(model, page) {
      told = capitalized(line.with_names)
      match line.verdict {
        :done => acts[at / 3].add("{told} {line.reaction} ")
        :protested => cuts.add(wrapped("  - ", "\"{told}\" {line.reaction}"))
        :flagged => flagged.push(line.label)
      }
    }
  }

  if not flagged.is_empty() {
    cuts.add(wrapped("  - ", "{series(flagged)}, where the narrator made no sense."))
  }

  letters = pages.map(page => page.letter).join(" ")
  var text = "PROGRAM NOTE\n{title_and_genre(model)} in three acts, from pages {letters}\n"
  for at, act in acts {
    plot = if act.is_empty() { "Nothing happens, at length." } else { act }
    text.add("\n" + wrapped("", "Act {"I".repeat(at + 1)}. {plot}"))
  }

  text.add("\nAs the curtain falls:\n{affairs_text(model)}")
  if cuts.is_empty() { text } else { "{text}\nThe management regrets these cuts:\n{cuts}" }
}

pub fn checkbox_text(wish: Str, is_granted: Bool, is_helped: Bool = false) -> Text {
  wrapped(if not is_granted { "  [ ] " } else if is_helped { "  [h] " } else { "  [x] " }, wish)
}

pub fn written_text(page: Page) -> Text {
  heading(page) + model_of([page]).lines.map(line => numbered(line, line.written)).join("")
}

fn heading(page: Page) -> Text { "Page {page.letter}: {page.title}\n" }

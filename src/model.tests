// A plain version of the game's rules, written on names. It reads the script as data, and calls
// none of the program's rules.
import ./prose { series }
import ./script { Page }

pub type Verdict = done | protested | flagged

pub data ModelLine {
  label: Text,
  annotated: Text,  // as in "he [Tonio] sings."
  with_names: Text,
  reasons: List<Text>,  // one for each reference
  verdict: Verdict,
}

// The facts are sentences, such as "Tonio holds the ring".
pub data Model {
  recent: List<(Text, Text)> = [],  // each name and where it was last heard, latest first
  facts: List<Text> = [],
  lines: List<ModelLine> = [],
}

pub fn model_of(pages: [Page]) -> Model {
  var model = Model {}
  for page in pages {
    for at, line in page.lines() {
      parts = line.parts.map(part => ("{part.phrase.words()}", part.prose))
      model.read("{page.letter}{at + 1}", line.verb.name, parts)
    }
  }

  model
}

fn names_for(phrase: Str) -> List<Text> {
  match phrase {
    "he" | "him" | "the other man" => ["Orlando", "Tonio"]
    "she" | "her" => ["Lucinda", "Marietta"]
    "the other one" => ["Orlando", "Tonio", "Lucinda", "Marietta"]
    "it" => ["the ring", "the dagger", "the elixir"]
    else => []
  }
}

pub fn Model.read(edit self, label: Str, verb: Str, parts: [(Text, Text)]) {
  var names = List<Text>(), reasons = List<Text>(), annotated = "", with_names = ""
  for (phrase, prose) in parts {
    var name = phrase
    if names_for(phrase).is_empty() {
      annotated.add(phrase + prose)
    } else {
      var in_line = parts.map(part => part.0).filter(words => names_for(words).is_empty())
      for earlier in names { in_line.push_unique(earlier) }
      (meaning, reason) = @resolve(phrase, in_line.filter(other => names_for(phrase).has(other)))
      name = meaning
      annotated.add("{phrase} [{name}]{prose}")
      reasons.push(reason)
    }

    with_names.add(name + prose)
    names.push(name)
    if name != "???" {
      @recent = [(name, "{label}")] + @recent.filter(entry => entry.0 != name)
    }
  }

  verdict: Verdict = if names.has("???") {
    :flagged
  } else if @act(verb, names) {
    :done
  } else {
    :protested
  }

  @lines.push(ModelLine { label, annotated, with_names, reasons, verdict })
}

// Returns the name that's meant, and why. `in_line` has only those of the phrase's own kind.
fn Model.resolve(self, phrase: Str, in_line: [Text]) -> (Text, Text) {
  noun = match phrase {
    "the other one" => "singer"
    "she" | "her" => "woman"
    "it" => "prop"
    else => "man"
  }

  heard = @recent.filter(entry => names_for(phrase).has(entry.0))
  passes_over = phrase.contains("other") and in_line.is_empty()
  at = if passes_over {
    1
  } else {
    heard.find_where(entry => not in_line.has(entry.0)) else heard.size
  }

  skipped = heard.first_items(at)
  excuses = if passes_over {
    skipped.map(((name, place)) => "{name} (in {place}), whom \"other\" passes over")
  } else {
    in_line
      .filter(name => skipped.any(entry => entry.0 == name))
      .map(name => "{name} (already in this line)")
  }

  apart = if excuses.is_empty() { "" } else { ", apart from {series(excuses)}" }
  match heard.get(at) {
    some((name, place)) =>
      (name, "\"{phrase}\" is {name} (in {place}), the most recently mentioned {noun}{apart}.")
    none => ("???", "\"{phrase}\" has no possible meaning. No {noun} has been mentioned{apart}.")
  }
}

// Returns false if it's impossible.
fn Model.act(edit self, verb: Str, names: [Text]) -> Bool {
  a = names[0]
  b = names[1..].first_where(name => not name.starts_with("the ")) else "nobody"
  prop = names.first_where(name => name.starts_with("the ")) else "nothing"
  if verb == "sings" { return true }
  if @facts.has("{a} is dead") { return false }

  has_prop = @facts.has("{a} holds {prop}")
  is_alive = not @facts.has("{b} is dead")
  is_loved = @facts.has("{b} loves {a}")
  grudge = "{a} has not forgiven {b} for"
  match verb {
    "takes" if not has_prop => {
      if @facts.first_where(fact => fact.ends_with("holds {prop}")) is some(fact) {
        @facts.push("{fact.cut(' ').0} has not forgiven {a} for the theft of {prop}")
      }

      @hand(prop, a)
    }
    "gives" if has_prop and is_alive => @hand(prop, b)
    "loves" => @enamor(a, b)
    "spurns" if is_alive and is_loved => {
      @facts.retain(fact => fact != "{a} loves {b}")
      @facts.push("{b} has not forgiven {a} for the spurning")
    }
    "stabs" if has_prop and prop == "the dagger" and is_alive =>
      @facts += ["{b} is dead", "{b} has not forgiven {a} for the stabbing"]
    "doses" if has_prop and prop == "the elixir" => if is_alive {
      @enamor(b, a)
    } else {
      @facts.retain(fact => fact != "{b} is dead")
    }
    "forgives" if @facts.any(fact => fact.starts_with(grudge)) =>
      @facts = @facts.map(fact => fact.replace(grudge, "{a} has forgiven {b} for"))
    "marries" if is_alive and is_loved and @facts.has("{a} loves {b}") =>
      @facts += ["{a} is married to {b}", "{b} is married to {a}"]
    else => return false
  }

  true
}

fn Model.hand(edit self, prop: Str, holder: Str) {
  @facts.retain(fact => not fact.ends_with("holds {prop}"))
  @facts.push("{holder} holds {prop}")
}

fn Model.enamor(edit self, lover: Str, beloved: Str) {
  @facts.retain(fact => not fact.starts_with("{lover} loves"))
  @facts.push("{lover} loves {beloved}")
}

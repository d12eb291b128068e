// A plain version of the game's rules, written on names. It reads the script as data, and calls
// none of the program's rules.
import ./script { Page }

pub type Verdict = done | protested | flagged

pub data ModelLine {
  label: Text,
  written: Text,
  annotated: Text,  // as in "he [Tonio] sings."
  with_names: Text,
  reasons: List<Text>,  // one for each reference
  verdict: Verdict,
  reaction: Text,  // the flag, the protest or the remark, which may be empty
}

// The facts are sentences, such as "Tonio holds the ring".
pub data Model {
  recent: List<(Text, Text)> = [],  // each name and where it was last heard, latest first
  facts: List<Text> = [],
  lines: List<ModelLine> = [],
}

pub fn model_of(pages: [Page]) -> Model {
  var model = Model {}
  for page in pages {
    for at, line in page.lines() {
      parts = line.parts.map(part => ("{part.phrase.words()}", part.prose))
      model.read("{page.letter}{at + 1}", line.verb.name, parts)
    }
  }

  model
}

fn names_for(phrase: Str) -> List<Text> {
  match phrase {
    "he" | "him" | "the other man" => ["Orlando", "Tonio"]
    "she" | "her" => ["Lucinda", "Marietta"]
    "the other one" => ["Orlando", "Tonio", "Lucinda", "Marietta"]
    "it" => ["the ring", "the dagger", "the elixir"]
    else => []
  }
}

pub fn Model.read(edit self, label: Str, verb: Str, parts: [(Text, Text)]) {
  var names = List<Text>(), reasons = List<Text>(), annotated = "", with_names = ""
  var written = "", unknown = List<Text>()
  for (phrase, prose) in parts {
    var name = phrase
    if names_for(phrase).is_empty() {
      annotated.add(phrase + prose)
    } else {
      var in_line = parts.map(part => part.0).filter(words => names_for(words).is_empty())
      for earlier in names { in_line.push_unique(earlier) }
      (meaning, reason) = @resolve(phrase, in_line.filter(other => names_for(phrase).has(other)))
      name = meaning
      annotated.add("{phrase} [{name}]{prose}")
      reasons.push(reason)
      if name == "???" { unknown.push("\"{phrase}\"") }
    }

    written.add(phrase + prose)
    with_names.add(name + prose)
    names.push(name)
    if name != "???" {
      @recent = [(name, "{label}")] + @recent.filter(entry => entry.0 != name)
    }
  }

  (verdict, reaction) = if unknown.is_empty() {
    @act(verb, names)
  } else {
    (Verdict.flagged, "No possible meaning for {series(unknown)}. Nobody moves.")
  }

  @lines.push(ModelLine { label, written, annotated, with_names, reasons, verdict, reaction })
}

// Returns the name that's meant, and why. `in_line` has only those of the phrase's own kind.
fn Model.resolve(self, phrase: Str, in_line: [Text]) -> (Text, Text) {
  noun = match phrase {
    "the other one" => "singer"
    "she" | "her" => "woman"
    "it" => "prop"
    else => "man"
  }

  heard = @recent.filter(entry => names_for(phrase).has(entry.0))
  passes_over = phrase.contains("other") and in_line.is_empty()
  at = if passes_over {
    1
  } else {
    heard.find_where(entry => not in_line.has(entry.0)) else heard.size
  }

  skipped = heard.first_items(at)
  excuses = if passes_over {
    skipped.map(((name, place)) => "{name} (in {place}), whom \"other\" passes over")
  } else {
    in_line
      .filter(name => skipped.any(entry => entry.0 == name))
      .map(name => "{name} (already in this line)")
  }

  apart = if excuses.is_empty() { "" } else { ", apart from {series(excuses)}" }
  match heard.get(at) {
    some((name, place)) =>
      (name, "\"{phrase}\" is {name} (in {place}), the most recently mentioned {noun}{apart}.")
    none => ("???", "\"{phrase}\" has no possible meaning. No {noun} has been mentioned{apart}.")
  }
}

fn Model.act(edit self, verb: Str, names: [Text]) -> (Verdict, Text) {
  a = names[0]
  b = names[1..].first_where(name => not name.starts_with("the ")) else "nobody"
  prop = names.first_where(name => name.starts_with("the ")) else "nothing"
  if @protest(verb, a, b, prop) is some(protest) { return (:protested, protest) }
  (:done, @carry_out(verb, a, b, prop))
}

// The singers make the first objection that applies.
fn Model.protest(self, verb: Str, a: Str, b: Str, prop: Str) -> Text? {
  has_prop = @facts.has("{a} holds {prop}")
  dead = "I am dead! Has nobody been listening?"
  objections: List<(Str, Bool, Str, Text)> = [
    ("takes gives loves spurns stabs doses forgives marries", @is_dead(a), a, dead),
    ("stabs", prop != "the dagger", a, "Stab someone? With {prop}?"),
    ("doses", prop != "the elixir", a, "Nobody could swallow {prop}!"),
    ("takes", has_prop, a, "I am already holding {prop}!"),
    ("gives stabs doses", not has_prop, a, "But I don't have {prop}!"),
    ("gives spurns stabs marries", @is_dead(b), b, dead),
    ("marries", @is_married(a), a, "I am married already!"),
    ("marries", not @facts.has("{a} loves {b}"), a, "But I am not in love with {b}!"),
    ("marries", @is_married(b), b, "I am married already!"),
    ("marries spurns", not @facts.has("{b} loves {a}"), b, "But I am not in love with {a}!"),
    (
      "forgives",
      @endings("{a} has not forgiven {b} for ").is_empty(),
      a,
      "Forgive {b}? Whatever for?",
    ),
  ]

  for (verbs, applies, singer, words) in objections {
    if applies and verbs.words().has(verb) { return "{singer} protests: \"{words}\"" }
  }

  none
}

// Returns the remark on what follows.
fn Model.carry_out(edit self, verb: Str, a: Str, b: Str, prop: Str) -> Text {
  var remark = ""
  match verb {
    "takes" => {
      if @facts.first_where(fact => fact.ends_with("holds {prop}")) is some(fact) {
        victim = "{fact.cut(' ').0}"
        @facts.push("{victim} has not forgiven {a} for the theft of {prop}")
        remark = "{victim} has been robbed of {prop}!"
      }

      @hand(prop, a)
    }
    "gives" => @hand(prop, b)
    "loves" => {
      for former in @endings("{a} loves ") {
        remark = if former == b {
          "For {a}, this is nothing new."
        } else {
          "{a} forgets all about {former}."
        }
      }

      @enamor(a, b)
    }
    "spurns" => {
      if @facts.has("{a} loves {b}") { remark = "{a} forgets all about {b}." }
      @facts.retain(fact => fact != "{a} loves {b}")
      @facts.push("{b} has not forgiven {a} for the spurning")
    }
    "stabs" => {
      @facts += ["{b} is dead", "{b} has not forgiven {a} for the stabbing"]
      remark = "{b} dies, eventually."
    }
    "doses" if @is_dead(b) => {
      @facts.retain(fact => fact != "{b} is dead")
      remark = "{b} returns to life, in excellent voice."
    }
    "doses" => {
      @enamor(b, a)
      remark = "{b}, enchanted, now loves only {a}."
    }
    "forgives" => {
      grudge = "{a} has not forgiven {b} for "
      remark = "No more is said about {series(@endings(grudge))}."
      @facts = @facts.map(fact => fact.replace(grudge, "{a} has forgiven {b} for "))
    }
    "marries" => @facts += ["{a} is married to {b}", "{b} is married to {a}"]
    else => {}
  }

  remark
}

// The rest of each fact that starts this way, oldest first.
pub fn Model.endings(self, start: Str) -> List<Text> {
  @facts.filter_map(fact => "{try fact.strip_prefix(start)}")
}

pub fn Model.is_dead(self, singer: Str) -> Bool { @facts.has("{singer} is dead") }

pub fn Model.is_married(self, singer: Str) -> Bool {
  not @endings("{singer} is married to ").is_empty()
}

fn Model.hand(edit self, prop: Str, holder: Str) {
  @facts.retain(fact => not fact.ends_with("holds {prop}"))
  @facts.push("{holder} holds {prop}")
}

fn Model.enamor(edit self, lover: Str, beloved: Str) {
  @facts.retain(fact => not fact.starts_with("{lover} loves"))
  @facts.push("{lover} loves {beloved}")
}

pub fn series(items: [Text], conjunction: Str = "and") -> Text {
  var text = ""
  for at, item in items {
    if at > 0 {
      text.add(if at == items.size - 1 { " {conjunction} " } else { ", " })
    }

    text.add(item)
  }

  text
}

// Each request in the audience's own words, and whether this performance grants it.
pub fn Model.requests(self) -> List<(Text, Bool)> {
  is_flawless = @lines.all(line => line.verdict == :done)
  is_wed_and_alive =
    @facts.has("Lucinda is married to Tonio") and not @is_dead("Tonio") and not @is_dead("Lucinda")
  [
    ("The priest wants a wedding.", @facts.any(fact => fact.contains(" is married to "))),
    (
      "The prompter wants every reference to have a meaning.",
      not @lines.any(line => line.annotated.contains("???")),
    ),
    (
      "The doctor wants to see somebody brought back to life.",
      @lines.any(line => line.reaction.contains("returns to life")),
    ),
    ("The conductor wants a flawless night, with no flags and no protests.", is_flawless),
    (
      "The children want a flawless night that leaves nobody dead.",
      is_flawless and not @facts.any(fact => fact.ends_with(" is dead")),
    ),
    (
      "The critic wants a flawless night that leaves Tonio dead.",
      is_flawless and @is_dead("Tonio"),
    ),
    (
      "Tonio's mother wants a flawless night that leaves Tonio and Lucinda alive and wed.",
      is_flawless and is_wed_and_alive,
    ),
  ]
}

// For each request, how many orders begin with these pages and grant it. It tries every one.
pub fn model_ways(start: [Page]) -> List<Int> {
  loose = Page.all.filter(page => not start.has(page))
  if loose.is_empty() {
    return model_of(start).requests().map(((_, is_granted)) => if is_granted { 1 } else { 0 })
  }

  branches = loose.map(page => model_ways(start + [page]))
  List.filled_by(branches[0].size, at => branches.sum(ways => ways[at]))
}

pub fn flawless_orders(start: [Page]) -> List<List<Page>> {
  if model_of(start).lines.any(line => line.verdict != :done) { return [] }
  if start.size == Page.all.size { return [copy start] }
  Page.all.filter(page => not start.has(page)).flat_map(page => flawless_orders(start + [page]))
}

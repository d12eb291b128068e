// A line of the narrator's script: its wording, the phrases in it, and the deed that it calls for.
part lines_rules

import ./cast { Candidate, Prop, Singer }
import ./references { Reference }
import ./stage { Deed }

pub type Verb = sings | takes | gives | loves | spurns | stabs | doses | forgives | marries
pub type Phrase = name(Candidate) | reference(Reference)

pub fn Phrase.words(self) -> Str {
  match self {
    :name(candidate) => candidate.title()
    :reference(reference) => reference.words
  }
}

// Each phrase is kept with the prose that follows it. A line begins with the singer who acts.
pub data Part { phrase: Phrase, prose: Text }
pub data Line { verb: Verb, parts: List<Part> }

// The phrases go in brackets, as in "[he] gives [it] to [Lucinda].", so that what a line says and
// what's resolved can't differ. The script is a constant, so a mistake in it stops the build.
pub fn Line.new(verb: Verb, wording: Str) -> Line {
  rest = wording.strip_prefix("[") else panic("a line begins with a phrase")
  parts = rest.split('[').map(piece => {
    (words, some(prose)) = piece.cut(']') else panic("a phrase ends with a bracket")
    Part { phrase: parse_phrase(words) else panic("a phrase is a name or a reference"), prose }
  })

  Line { verb, parts }
}

fn parse_phrase(words: Str) -> Phrase? {
  phrases = Singer.all.map(singer => Phrase.name(:singer(singer)))
    + Prop.all.map(prop => Phrase.name(:prop(prop)))
    + Reference.all.map(reference => Phrase.reference(reference))
  phrases.first_where(phrase => phrase.words() == words)
}

// Those whom the line calls by name.
pub fn Line.named(self) -> List<Candidate> {
  @parts.filter_map(part => if part.phrase is :name(candidate) { candidate } else { none })
}

// The line as it's written.
pub fn Line.text(self) -> Text {
  claim is_capitalized(result, interleaved(@parts.map(part => "{part.phrase.words()}"), @parts))

  @fill(@parts.map(part => "{part.phrase.words()}"))
}

// The line with other words in the place of each phrase.
pub fn Line.fill(self, phrases: [Text]) -> Text {
  require phrases.size == @parts.size
  claim is_capitalized(result, interleaved(phrases, @parts))

  var text = ""
  for at, part in @parts {
    invariant text.bytes == interleaved(phrases[..at], @parts[..at])

    text.add(phrases[at] + part.prose)
  }

  text[..1].upper_ascii() + text[1..]
}

// `meanings` has one entry for each phrase. The prop may come before or after the second singer.
pub fn Line.deed(self, meanings: [Candidate]) -> Deed {
  claim is_called_for(result, @verb, meanings)

  // The line's first singer is the one who acts. The stage's rules about the dead rely on this.
  claim meanings.first_where(meaning => meaning is :singer(_)) == :singer(result.actor())

  singers = meanings.filter_map(meaning => if meaning is :singer(singer) { singer } else { none })
  props = meanings.filter_map(meaning => if meaning is :prop(prop) { prop } else { none })
  match (@verb, singers[..], props[..]) {
    (:sings, [actor], []) => :sings(actor)
    (:takes, [actor], [prop]) => :takes(actor, prop)
    (:gives, [actor, other], [prop]) => :gives(actor, other, prop)
    (:loves, [actor, other], []) => :loves(actor, other)
    (:spurns, [actor, other], []) => :spurns(actor, other)
    (:stabs, [actor, other], [prop]) => :stabs(actor, other, prop)
    (:doses, [actor, other], [prop]) => :doses(actor, other, prop)
    (:forgives, [actor, other], []) => :forgives(actor, other)
    (:marries, [actor, other], []) => :marries(actor, other)
    else => panic("each line of the script has the phrases that its verb needs")
  }
}

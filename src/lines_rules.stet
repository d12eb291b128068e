// The terms in which the claims about lines are stated. None of this runs.
part of lines

// Each phrase, followed by the prose of its part.
pub spec fn interleaved(phrases: [Text], parts: [Part]) -> [u8] {
  size = min(phrases.size, parts.size)
  if size == 0 { return [] }
  interleaved(phrases[..size - 1], parts[..size - 1])
    + phrases[size - 1].bytes
    + parts[size - 1].prose.bytes
}

pub spec fn is_capitalized(sentence: [u8], text: [u8]) -> Bool {
  text.size > 0 and sentence == [text[0].upper_ascii()] + text[1..]
}

// The deed is the verb's, and has the line's singers in the order that it has them, and its prop.
pub spec fn is_called_for(deed: Deed, verb: Verb, meanings: [Candidate]) -> Bool {
  singers = meanings.filter_map(meaning => if meaning is :singer(singer) { singer } else { none })
  props = meanings.filter_map(meaning => if meaning is :prop(prop) { prop } else { none })
  match deed {
    :sings(actor) => verb is :sings and singers == [actor] and props == []
    :takes(actor, prop) => verb is :takes and singers == [actor] and props == [prop]
    :gives(actor, other, prop) => verb is :gives and singers == [actor, other] and props == [prop]
    :loves(actor, other) => verb is :loves and singers == [actor, other] and props == []
    :spurns(actor, other) => verb is :spurns and singers == [actor, other] and props == []
    :stabs(actor, other, prop) => verb is :stabs and singers == [actor, other] and props == [prop]
    :doses(actor, other, prop) => verb is :doses and singers == [actor, other] and props == [prop]
    :forgives(actor, other) => verb is :forgives and singers == [actor, other] and props == []
    :marries(actor, other) => verb is :marries and singers == [actor, other] and props == []
  }
}

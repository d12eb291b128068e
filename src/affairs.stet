// Says who now holds, loves and has forgiven what.
import ./cast { Prop, Singer }
import ./prose
import ./stage { Stage, Wrong }
import ./wording

pub fn describe(stage: Stage) -> List<Text> {
  var sentences = Singer.all.map(singer => describe_singer(stage, singer))
  unclaimed = Prop.all.filter(prop => not stage.holders.has(prop))
  if not unclaimed.is_empty() {
    sentences.push("Nobody holds {list_props(unclaimed, "or")}.")
  }

  prose.bulleted("  - ", sentences)
}

fn describe_singer(stage: Stage, singer: Singer) -> Text {
  var facts = List<Text>()
  if stage.dead.has(singer) { facts.push("is dead") }
  if stage.spouses.get(singer) is some(spouse) { facts.push("is married to {spouse.title}") }
  facts.push("loves {stage.beloved.get(singer)?.title else "nobody"}")
  held = Prop.all.filter(prop => stage.holds(singer, prop))
  if not held.is_empty() { facts.push("holds {list_props(held, "and")}") }

  var text = "{singer.title} {prose.series(facts)}."
  for wrong in stage.wrongs {
    if wrong.victim == singer { text.add(" {describe_wrong(wrong)}") }
  }

  text
}

fn describe_wrong(wrong: Wrong) -> Text {
  verb = if wrong.is_forgiven { "has forgiven" } else { "has not forgiven" }
  "{wrong.victim.title} {verb} {wrong.culprit.title} for {wording.offense(wrong.offense)}."
}

fn list_props(props: [Prop], conjunction: Str) -> Text {
  prose.series(props.map(prop => "{prop.title}"), conjunction)
}

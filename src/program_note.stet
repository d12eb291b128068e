// Writes up the plot that was performed, with all the names filled in.
import ./affairs
import ./cast { Singer }
import ./lines { interleaved, is_capitalized }
import ./performance { Beat, Performance, Scene, beats_of }
import ./prose
import ./stage { Stage }
import ./wording

const act_names = ["I", "II", "III"]
const pages_per_act = 3

pub fn write(show: Performance) -> List<Text> {
  require show.scenes.size == act_names.size * pages_per_act

  // Each page is told in just one act, in order. Then come the final stage and any cuts.
  spec cuts = prose.bulleted("  - ", apologies(show.beats()))
  claim result == prose.blocks(
    [
      ["PROGRAM NOTE", title(show.stage), billing(show)],
      prose.paragraph("", "Act I. {synopsis(show.scenes[..3])}"),
      prose.paragraph("", "Act II. {synopsis(show.scenes[3..6])}"),
      prose.paragraph("", "Act III. {synopsis(show.scenes[6..])}"),
      ["As the curtain falls:"] + affairs.describe(show.stage),
    ] + if cuts.size == 0 { [] } else { [["The management regrets these cuts:"] + cuts] }
  )

  var parts: List<List<Text>> = [["PROGRAM NOTE", title(show.stage), billing(show)]]
  for at, name in act_names {
    parts.push(act(name, show.scenes[at * pages_per_act..][..pages_per_act]))
  }

  parts.push(["As the curtain falls:"] + affairs.describe(show.stage))
  regrets = prose.bulleted("  - ", apologies(show.beats()))
  if not regrets.is_empty() { parts.push(["The management regrets these cuts:"] + regrets) }
  prose.blocks(parts)
}

fn title(stage: Stage) -> Text {
  wed = Singer.all.filter(singer => stage.spouses.has(singer)).map(singer => "{singer.title}")
  dead = Singer.all.filter(singer => stage.dead.has(singer)).map(singer => "{singer.title}")
  wedding = "The Marriage of {prose.series(wed)}"
  death = "The Death of {prose.series(dead)}"
  match (wed.is_empty(), dead.is_empty()) {
    (false, false) => "{wedding}, or {death}"
    (false, true) => wedding
    (true, false) => death
    (true, true) => "Much Ado in a Light Breeze"
  }
}

fn billing(show: Performance) -> Text {
  genre = genre_of(show.stage.spouses.size > 0, show.stage.dead.size > 0)
  "{genre} in three acts, from pages {show.scenes.map(scene => scene.page.letter).join(" ")}"
}

table genre_of(has_wedding: Bool, has_death: Bool) -> Str {
  true  | true  => "A melodrama"
  true  | false => "A comedy"
  false | true  => "A tragedy"
  false | false => "A misunderstanding"
}

fn act(name: Str, scenes: [Scene]) -> List<Text> {
  prose.paragraph("", "Act {name}. {synopsis(scenes)}")
}

// Tells only what the singers did. The other lines get an apology.
fn synopsis(scenes: [Scene]) -> Text {
  spec plot = beats_of(scenes).flat_map(beat => retold(beat))
  claim if plot.size == 0 {
    result == "Nothing happens, at length."
  } else {
    result == plot.join(" ")
  }

  sentences = scenes.flat_map(scene => scene.beats).flat_map(beat => retold(beat))
  if sentences.is_empty() { "Nothing happens, at length." } else { sentences.join(" ") }
}

fn retold(beat: Beat) -> List<Text> {
  claim match beat.outcome {
    some(:done(none)) => result == [with_names(beat)]
    some(:done(some(remark))) => result == [with_names(beat), wording.consequence(remark)]
    some(:protested(_)) | none => result == []
  }

  some(:done(consequence)) = beat.outcome else return []
  var sentences: List<Text> = [with_names(beat)]
  if consequence is some(event) { sentences.push(wording.consequence(event)) }
  sentences
}

fn apologies(beats: [Beat]) -> List<Text> {
  // Each protested line is quoted with its protest, in order, and then the flagged ones are listed.
  spec protested = beats.filter(beat => beat.outcome is some(:protested(_)))
  spec labels = beats.filter(beat => beat.outcome is none).map(beat => beat.label.text())
  claim result.size == protested.size + min(labels.size, 1)
  claim every at, beat in protested {
    beat.outcome is some(:protested(protest))
      and result[at] == "\"{with_names(beat)}\" {wording.protest(protest)}"
  }

  claim labels.size == 0
    or result.last() == "{prose.series(labels)}, where the narrator made no sense."

  var cuts = beats.filter_map(beat => {
    some(:protested(protest)) = beat.outcome else return none
    "\"{with_names(beat)}\" {wording.protest(protest)}"
  })

  flagged = beats.filter(beat => beat.is_flagged()).map(beat => beat.label.text())
  if not flagged.is_empty() {
    cuts.push("{prose.series(flagged)}, where the narrator made no sense.")
  }

  cuts
}

fn with_names(beat: Beat) -> Text {
  // Every phrase gives way to the name of whoever the singers took it to mean.
  claim every reading in beat.readings { reading.meaning() is not none }
  spec names = beat.readings.map(reading => "{reading.meaning()?.title() else ""}")
  claim is_capitalized(result, interleaved(names, beat.line.parts))

  beat.line.fill(beat.readings.map(reading => {
    meaning = reading.meaning() else panic("a line that isn't flagged has every meaning")
    "{meaning.title()}"
  }))
}

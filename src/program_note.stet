// Writes up the plot that was performed, with all the names filled in.
import ./affairs
import ./cast { Singer }
import ./performance { Beat, Performance, Scene }
import ./prose
import ./stage { Stage }
import ./wording

const act_names = ["I", "II", "III"]
const pages_per_act = 3

pub fn write(show: Performance) -> List<Text> {
  require show.scenes.size == act_names.size * pages_per_act

  var parts: List<List<Text>> = [["PROGRAM NOTE", title(show.stage), billing(show)]]
  for at, name in act_names {
    scenes = show.scenes[at * pages_per_act..][..pages_per_act]
    parts.push(prose.paragraph("", "Act {name}. {synopsis(scenes)}"))
  }

  parts.push(["As the curtain falls:"] + affairs.describe(show.stage))
  regrets = apologies(show.beats())
  if not regrets.is_empty() { parts.push(["The management regrets these cuts:"] + regrets) }
  prose.blocks(parts)
}

fn title(stage: Stage) -> Text {
  wed = Singer.all.filter(singer => stage.spouses.has(singer)).map(singer => "{singer.title}")
  dead = Singer.all.filter(singer => stage.dead.has(singer)).map(singer => "{singer.title}")
  wedding = "The Marriage of {prose.series(wed)}"
  death = "The Death of {prose.series(dead)}"
  match (wed.is_empty(), dead.is_empty()) {
    (false, false) => "{wedding}, or {death}"
    (false, true) => wedding
    (true, false) => death
    (true, true) => "Much Ado in a Light Breeze"
  }
}

fn billing(show: Performance) -> Text {
  genre = genre_of(show.stage.spouses.size > 0, show.stage.dead.size > 0)
  "{genre} in three acts, from pages {show.scenes.map(scene => scene.page.letter).join(" ")}"
}

table genre_of(has_wedding: Bool, has_death: Bool) -> Str {
  true  | true  => "A melodrama"
  true  | false => "A comedy"
  false | true  => "A tragedy"
  false | false => "A misunderstanding"
}

// Tells only what the singers did. The other lines get an apology.
fn synopsis(scenes: [Scene]) -> Text {
  var sentences = List<Text>()
  for beat in scenes.flat_map(scene => scene.beats) {
    some(:done(consequence)) = beat.outcome else continue
    sentences.push(with_names(beat))
    if consequence is some(event) { sentences.push(wording.consequence(event)) }
  }

  if sentences.is_empty() { "Nothing happens, at length." } else { sentences.join(" ") }
}

fn apologies(beats: [Beat]) -> List<Text> {
  var rows = List<Text>()
  for beat in beats {
    some(:protested(protest)) = beat.outcome else continue
    rows += prose.paragraph("  - ", "\"{with_names(beat)}\" {wording.protest(protest)}")
  }

  flagged = beats.filter(beat => beat.is_flagged()).map(beat => beat.place.label())
  if flagged.is_empty() { return rows }
  rows + prose.paragraph("  - ", "{prose.series(flagged)}, where the narrator made no sense.")
}

fn with_names(beat: Beat) -> Text {
  beat.line.fill(beat.readings.map(reading => {
    meaning = reading.meaning() else panic("a line that isn't flagged has every meaning")
    "{meaning.title()}"
  }))
}

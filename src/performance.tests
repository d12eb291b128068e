import ./explanation
import ./helpers { expect_in_order, performed }
import ./lines { Part }
import ./model { Model }

fn meanings(letters: Str) -> List<Text> {
  scene = performed(letters).scenes.last() else panic("no pages")
  scene.beats.map(beat => beat.readings.map(r => "{r.meaning()?.title() else "?"}").join(", "))
}

test "the same page attaches to someone new in another order" {
  expect meanings("fb") == ["Tonio, Lucinda", "Tonio, the ring, Lucinda"]
  expect meanings("fgb") == ["Tonio, Marietta", "Tonio, the elixir, Marietta"]
  expect meanings("gfb") == ["Tonio, Lucinda", "Tonio, the ring, Lucinda"]
}

test "a reference with no meaning is flagged, and the rest of its line still counts as mentions" {
  show = performed("g")
  expect meanings("g") == ["Marietta, the elixir", "Marietta, ?"]
  expect show.beats().map(beat => beat.is_flagged()) == [false, true]
  expect show.mentions.last()?.place.label() == "G2"
  expect show.stage.beloved.size == 0
}

test "a protested line changes nothing, and the performance goes on" {
  show = performed("fgbe")
  expect show.beats().filter(beat => beat.is_protested()).map(beat => beat.place.label()) == ["B2"]
  expect show.stage.holds(:marietta, :elixir)
  expect show.stage.spouses.get(:tonio) == :marietta
}

test "there's an order in which every line can be performed" {
  expect performed("fbhagcied").beats().all(beat => beat.outcome is some(:done(_)))
}

// Nobody plays two parts in a line, so a name that comes again is left out.
fn line_of(phrases: [Phrase]) -> Line {
  var parts = List<Part>()
  for phrase in phrases {
    part = Part { phrase, prose: " " }
    if phrase is :reference(_) or not parts.has(part) { parts.push(part) }
  }

  Line { verb: :sings, parts }
}

// The script has few shapes of line. None has a name after "the other one", for example.
test "in any line, each reference has the model's meaning and the model's reason" (
  script: List<(Phrase, List<Phrase>)>,
) {
  var mentions = List<Mention>(), model = Model {}
  for at, (first, rest) in script {
    line = line_of([first] + rest)
    place = Place { page: :a, line_number: at + 1 }
    readings = read_aloud(line, place, edit mentions)
    model.read(
      place.label(),
      "sings",
      line.parts.map(part => ("{part.phrase.words()}", part.prose)),
    )

    expected = model.lines[at]
    expect readings.map(r => "{r.meaning()?.title() else "???"} ").join("") == expected.with_names
    beat = Beat { place, line, readings, outcome: none }
    expect_in_order(explanation.explain(beat).join("\n"), expected.reasons)
  }
}

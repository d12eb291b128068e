import random
import ./affairs
import ./cast { Prop }
import ./explanation
import ./helpers { drawn_letters, order_of, performed }
import ./lines { Part, Verb }
import ./model { Model }
import ./model_text { affairs_text, note_text, performed_text, text_of, why_text }
import ./program_note
import ./requests { Request }
import ./transcript

fn meanings(letters: Str) -> List<Text> {
  scene = performed(letters).scenes.last() else panic("no pages")
  scene.beats.map(beat => beat.readings.map(r => "{r.meaning()?.title() else "?"}").join(", "))
}

test "the same page attaches to someone new in another order" {
  expect meanings("fb") == ["Tonio, Lucinda", "Tonio, the ring, Lucinda"]
  expect meanings("fgb") == ["Tonio, Marietta", "Tonio, the elixir, Marietta"]
  expect meanings("gfb") == ["Tonio, Lucinda", "Tonio, the ring, Lucinda"]
}

test "a reference with no meaning is flagged, and the rest of its line still counts as mentions" {
  show = performed("g")
  expect meanings("g") == ["Marietta, the elixir", "Marietta, ?"]
  expect show.beats().map(beat => beat.is_flagged()) == [false, true]
  expect show.mentions.last()?.label.text() == "G2"
  expect show.stage.beloved.size == 0
}

test "a protested line changes nothing, and the performance goes on" {
  show = performed("fgbe")
  expect show.beats().filter(beat => beat.is_protested()).map(beat => beat.label.text()) == ["B2"]
  expect show.stage.holds(:marietta, :elixir)
  expect show.stage.spouses.get(:tonio) == :marietta
}

test "there's an order in which every line can be performed" {
  expect performed("fbhagcied").beats().all(beat => beat.outcome is some(:done(_)))
}

test "a rehearsal ends as the performance does" (seed: u64, page_count: u8) {
  letters = drawn_letters(seed, page_count)
  show = performed(letters)
  expect rehearse(order_of(letters).pages)
    == Rehearsal { mentions: show.mentions, stage: show.stage, incidents: show.incidents() }
}

test "a rehearsal notices a flag, a protest and a revival" {
  expect rehearse([:f]).incidents == Incidents {}
  expect rehearse([:g]).incidents == Incidents { has_flag: true }
  expect rehearse([:f, :g, :b]).incidents == Incidents { has_protest: true }
  expect rehearse(order_of("fbihedagc").pages).incidents == Incidents { has_revival: true }
}

// Nobody plays two parts in a line, so a name that comes again is left out.
fn line_of(phrases: [Phrase]) -> Line {
  var parts = List<Part>()
  for phrase in phrases {
    part = Part { phrase, prose: " " }
    if phrase is :reference(_) or not parts.has(part) { parts.push(part) }
  }

  Line { verb: :sings, parts }
}

fn wording_of(line: Line) -> List<(Text, Text)> {
  line.parts.map(part => ("{part.phrase.words()}", part.prose))
}

// The script has few shapes of line. None has a name after "the other one", for example.
test "in any line, each reference has the model's meaning and the model's reason" (
  script: List<(Phrase, List<Phrase>)>,
) {
  var mentions = List<Mention>(), model = Model {}
  for at, (first, rest) in script {
    line = line_of([first] + rest)
    label = Label { page: :a, line_number: at + 1 }
    readings = read_aloud(line, label, edit mentions)
    model.read(label.text(), "sings", wording_of(line))

    expected = model.lines[at]
    expect readings.map(r => "{r.meaning()?.title() else "???"} ").join("") == expected.with_names
    beat = Beat { label, line, readings, outcome: none }
    expect text_of(explanation.explain(beat)) == why_text(expected)
  }
}

// Any verb, with a name or a reference for each singer and prop that it needs.
fn made_up_line(edit rng: random.Rng) -> Line {
  verb = Verb.all[rng.below(Verb.all.size)]
  var singers =
    Singer.all.map(singer => "{singer.title}") + ["he", "she", "the other one", "the other man"]
  var props = Prop.all.map(prop => "{prop.title}") + ["it"]
  rng.shuffle(edit singers)
  rng.shuffle(edit props)

  var wording = "[{singers[0]}] {verb.name}"
  if verb is not :sings | :takes { wording.add(" [{singers[1]}]") }
  if verb is :takes | :gives | :stabs | :doses { wording.add(" with [{props[0]}]") }
  Line(verb, "{wording}.")
}

// The script can't reach every protest or ending. It has only one wedding, for example. Drawn lines
// seldom make a flawless night, so `is_flawless` leaves out those that the model wouldn't do.
test "a made-up opera has the model's transcript, stage, note and requests" (
  seed: u64,
  is_flawless: Bool,
) {
  var rng = random.new(seed), model = Model {}, show = Performance {}
  for page in Page.all {
    var beats = List<Beat>()
    for _ in 0..20 {
      line = made_up_line(edit rng)
      label = Label { page, line_number: beats.size + 1 }
      var next = copy model
      next.read(label.text(), line.verb.name, wording_of(line))
      if is_flawless and next.lines.last()?.verdict != :done { continue }
      model = next
      beats.push(perform_line(line, label, edit show.mentions, edit show.stage))
    }

    scene = Scene { page, beats }
    show.scenes.push(scene)
    expect text_of(transcript.performed(scene)) == performed_text(model, page)
    expect text_of(affairs.describe(show.stage)) == affairs_text(model)
    expect Request.all.map(request => ("{request.wish}", request.is_granted_by(show)))
      == model.requests()
  }

  expect text_of(program_note.write(show)) == note_text(model, Page.all)
}

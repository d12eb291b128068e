import ./helpers { performed }

fn meanings(letters: Str) -> List<Text> {
  scene = performed(letters).scenes.last() else panic("no pages")
  scene.beats.map(beat => beat.readings.map(r => "{r.meaning()?.title() else "?"}").join(", "))
}

test "the same page attaches to someone new in another order" {
  expect meanings("fb") == ["Tonio, Lucinda", "Tonio, the ring, Lucinda"]
  expect meanings("fgb") == ["Tonio, Marietta", "Tonio, the elixir, Marietta"]
  expect meanings("gfb") == ["Tonio, Lucinda", "Tonio, the ring, Lucinda"]
}

test "a reference with no meaning is flagged, and the rest of its line still counts as mentions" {
  show = performed("g")
  expect meanings("g") == ["Marietta, the elixir", "Marietta, ?"]
  expect show.beats().map(beat => beat.is_flagged()) == [false, true]
  expect show.mentions.last()?.place.label() == "G2"
  expect show.stage.beloved.size == 0
}

test "a protested line changes nothing, and the performance goes on" {
  show = performed("fgbe")
  expect show.beats().filter(beat => beat.is_protested()).map(beat => beat.place.label()) == ["B2"]
  expect show.stage.holds(:marietta, :elixir)
  expect show.stage.spouses.get(:tonio) == :marietta
}

test "there's an order in which every line can be performed" {
  expect performed("fbhdagcie").beats().all(beat => beat.outcome is some(:done(_)))
}

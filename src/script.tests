import ./cast { Candidate }
import ./lines { Verb }

fn all_lines() -> List<Line> { Page.all.flat_map(page => copy page.lines()) }

test "most lines have a reference" {
  lines = all_lines()
  expect lines.count(line => line.parts.any(part => part.phrase is :reference(_))) * 2 > lines.size
}

test "every line has the phrases that its verb needs, and begins with a singer" {
  for line in all_lines() {
    meanings = line.parts.map(part => match part.phrase {
      :name(candidate) => candidate
      :reference(:it) => Candidate.prop(:ring)
      :reference(_) => Candidate.singer(:tonio)
    })

    expect meanings[0] == :singer(line.deed(meanings).actor())
  }
}

// The words in which a line may tell each deed. Each has the singer before it as the one who acts.
fn ways_to_tell(verb: Verb) -> List<Text> {
  match verb {
    :sings => ["sings"]
    :takes => ["seizes", "pockets", "snatches up", "lays claim to", "makes off with"]
    :gives => ["gives"]
    :loves => ["falls in love with"]
    :spurns => ["spurns"]
    :stabs => ["stabs"]
    :doses => ["doses"]
    :forgives => ["forgives"]
    :marries => ["marries"]
  }
}

// The singers and the model both go by a line's verb, but the player goes by its prose.
test "the prose after a line's first singer tells its verb's deed, and no other" {
  for line in all_lines() {
    prose = line.parts[0].prose
    told = Verb.all.filter(verb => ways_to_tell(verb).any(way => prose.contains(" {way} ")))
    expect told == [line.verb]
  }
}

import ./cast { Candidate }

fn all_lines() -> List<Line> { Page.all.flat_map(page => copy page.lines()) }

test "most lines have a reference" {
  lines = all_lines()
  expect lines.count(line => line.parts.any(part => part.phrase is :reference(_))) * 2 > lines.size
}

test "every line has the phrases that its verb needs, and begins with a singer" {
  for line in all_lines() {
    meanings = line.parts.map(part => match part.phrase {
      :name(candidate) => candidate
      :reference(:it) => Candidate.prop(:ring)
      :reference(_) => Candidate.singer(:tonio)
    })

    expect meanings[0] == :singer(line.deed(meanings).actor())
  }
}

import ./helpers { performed }

fn granted(letters: Str) -> List<Request> {
  Request.all.filter(request => request.is_granted_by(performed(letters)))
}

test "every request can be granted, and none is granted for nothing" {
  expect granted("abcdefghi") == []
  expect granted("acdifbegh") == [:priest]
  expect granted("fbhagcied") == [:priest, :prompter, :conductor]
  expect granted("fhibgceda") == [:priest, :prompter, :conductor, :critic]
  expect granted("fbehagcdi") == [:priest, :prompter, :conductor]  // Lucinda is wed, but dead.
  expect granted("fbihedagc") == [:priest, :prompter, :doctor, :conductor, :children, :mother]
}

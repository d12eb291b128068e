const lucinda = Candidate.singer(:lucinda)
const marietta = Candidate.singer(:marietta)
const orlando = Candidate.singer(:orlando)
const tonio = Candidate.singer(:tonio)
const ring = Candidate.prop(:ring)
const dagger = Candidate.prop(:dagger)

fn meaning(reference: Reference, mentions: [Candidate], in_line: [Candidate]) -> Candidate? {
  reference.resolve(mentions, in_line).antecedent.map(at => mentions[at])
}

test "a pronoun takes the latest mention of its kind" {
  mentions = [tonio, marietta, dagger, orlando, ring, lucinda, tonio]
  expect meaning(each(:he, :him), mentions, []) == tonio
  expect meaning(each(:she, :her), mentions, []) == lucinda
  expect meaning(:it, mentions, []) == ring
}

test "nobody plays two parts in one line" {
  expect meaning(:him, [orlando, tonio], [tonio]) == orlando
  expect meaning(:him, [tonio, tonio], [tonio]) is none
}

test "the other one passes over the latest singer, however often that one was mentioned" {
  mentions = [orlando, lucinda, tonio, ring, tonio]
  expect meaning(:other_one, mentions, []) == lucinda
  expect meaning(:other_one, mentions, [ring]) == lucinda
  expect meaning(:other_man, mentions, []) == orlando
  expect Reference.other_man.resolve(mentions, []).passed_over == 4
}

test "the other passes over nobody, if its line has somebody of its kind" {
  mentions = [orlando, lucinda, tonio, ring, tonio]
  expect meaning(:other_one, mentions, [lucinda]) == tonio
  expect meaning(:other_one, mentions, [marietta]) == tonio  // She's named later in the line.
  expect meaning(:other_man, mentions, [orlando]) == tonio
  expect meaning(:other_man, mentions, [tonio]) == orlando
  expect meaning(:other_man, mentions, [lucinda]) == orlando  // A woman doesn't count.
}

test "a reference with no candidate has no meaning" {
  expect meaning(each(Reference.all), [], []) is none
  expect meaning(:she, [tonio, ring], []) is none
  expect meaning(:other_man, [tonio, lucinda, tonio], []) is none
}

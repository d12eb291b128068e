// The singers and props, which are all that a pronoun can mean.

// What grammar can tell about a candidate.
pub type Kind = man | woman | prop

pub table Singer | title: Str | kind: Kind | billing: Str {
  lucinda        | "Lucinda"  | :woman     | "a countess"
  marietta       | "Marietta" | :woman     | "an apothecary"
  orlando        | "Orlando"  | :man       | "a baron"
  tonio          | "Tonio"    | :man       | "a poet"
}

pub table Prop | title: Str {
  ring         | "the ring"
  dagger       | "the dagger"
  elixir       | "the elixir"
}

pub type Candidate = singer(Singer) | prop(Prop)

pub fn Candidate.kind(self) -> Kind {
  match self {
    :singer(singer) => singer.kind
    :prop(_) => :prop
  }
}

pub fn Candidate.title(self) -> Str {
  match self {
    :singer(singer) => singer.title
    :prop(prop) => prop.title
  }
}

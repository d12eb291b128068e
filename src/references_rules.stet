// The terms in which the claims about references are stated. None of this runs.
part of references

pub spec fn must_pass_over(reference: Reference, in_line: [Candidate]) -> Bool {
  match reference {
    :other_one => every candidate in in_line { candidate is not :singer(_) }
    :other_man => every candidate in in_line { candidate is not :singer(:orlando | :tonio) }
    else => false
  }
}

spec fn is_latest_fit(
  reference: Reference,
  mentions: [Candidate],
  excluded: [Candidate],
  position: Size?,
) -> Bool {
  match position {
    some(at) => at < mentions.size
      and can_mean(reference, mentions[at], excluded)
      and every later in at + 1..mentions.size {
        not can_mean(reference, mentions[later], excluded)
      }
    none => every candidate in mentions { not can_mean(reference, candidate, excluded) }
  }
}

pub spec fn can_mean(reference: Reference, candidate: Candidate, excluded: [Candidate]) -> Bool {
  reference.fits(candidate, []) and not excluded.has(candidate)
}

// The terms in which the claims about outlooks and hints are stated. None of this runs.
part of outlook

// `kept` is the longest start of the pages that has a way.
pub spec fn is_last_chance(request: Request, kept: [Page], pages: [Page]) -> Bool {
  kept.size <= pages.size
    and kept == pages[..kept.size]
    and ways_for(request, kept) > 0
    and every size in kept.size + 1..pages.size + 1 { ways_for(request, pages[..size]) == 0 }
}

// The hint's page is one of the choices, and leaves as many ways as it says. No choice leaves more,
// and the earlier ones leave fewer.
spec fn is_best(hint: Hint, request: Request, pages: [Page], choices: [Page]) -> Bool {
  hint.ways > 0
    and hint.ways == ways_for(request, pages + [hint.page])
    and (every other in choices { ways_for(request, pages + [other]) <= hint.ways })
    and any at in 0..choices.size {
      choices[at] == hint.page
        and every earlier in 0..at { ways_for(request, pages + [choices[earlier]]) < hint.ways }
    }
}

// The terms in which the claims about ways are stated, and their lemmas. None of this runs.
part of ways

pub spec fn ways_for(request: Request, pages: [Page]) -> Int {
  claim result >= 0

  ways_among(request, pages, loose_after(pages))
}

// Puts each order of the loose pages after the others, and counts those that grant the request.
spec fn ways_among(request: Request, pages: [Page], loose: [Page]) -> Int {
  claim result >= 0
  decreases (loose.size, loose.size + 1)

  if loose.size == 0 {
    return if is_way(request, pages) { 1 } else { 0 }
  }

  ways_through(request, pages, loose, loose.size)
}

// Those of them that go on with one of the first few loose pages.
spec fn ways_through(request: Request, pages: [Page], loose: [Page], few: Int) -> Int {
  require 0 <= few <= loose.size
  claim result >= 0
  decreases (loose.size, few)

  if few == 0 { return 0 }
  next = loose[few - 1]
  ways_through(request, pages, loose, few - 1)
    + ways_among(request, pages + [next], all_but(next, loose))
}

spec fn all_but(page: Page, pages: [Page]) -> [Page] {
  claim if pages.has(page) { result.size < pages.size }

  pages.filter(other => other != page)
}

spec fn loose_after(pages: [Page]) -> [Page] { Page.all.filter(page => not pages.has(page)) }

spec fn is_way(request: Request, pages: [Page]) -> Bool {
  rehearsal_of(pages) is some(rehearsal) and request.is_met_by(rehearsal.stage, rehearsal.incidents)
}

proof fn hopeless_has_no_way(request: Request, pages: [Page], loose: [Page]) {
  require if rehearsal_of(pages) is some(so_far) { is_hopeless(request, so_far, loose) }
  claim ways_among(request, pages, loose) == 0
  decreases loose.size

  prove every next in loose {
    ways_among(request, pages + [next], all_but(next, loose)) == 0
  } by {
    hopeless_has_no_way(request, pages + [next], all_but(next, loose))
  }
}

// Each way goes on with one of the loose pages.
pub proof fn ways_add_up(request: Request, pages: [Page]) {
  require any page: Page { not pages.has(page) }
  claim (ways_for(request, pages) > 0) == any next: Page {
    not pages.has(next) and ways_for(request, pages + [next]) > 0
  }

  loose = loose_after(pages)
  prove every next: Page { all_but(next, loose) == loose_after(pages + [next]) } by {
    one_less_loose(Page.all, pages, next)
  }

  prove every few in 0..loose.size + 1 {
    (ways_through(request, pages, loose, few) > 0)
      == any at in 0..few { ways_for(request, pages + [loose[at]]) > 0 }
  }
}

proof fn one_less_loose(all: [Page], pages: [Page], next: Page) {
  claim all_but(next, all.filter(page => not pages.has(page)))
    == all.filter(page => not (pages + [next]).has(page))
}

// Nobody is told that there's no way while more pages could still lead to one.
pub proof fn a_way_is_never_hidden(request: Request, order: RunningOrder, count: Size) {
  require count <= order.pages.size, ways_for(request, order.pages) > 0
  claim ways_for(request, order.pages[..count]) > 0
  decreases order.pages.size - count

  if count < order.pages.size {
    next = order.pages[count]
    a_way_is_never_hidden(request, order, count + 1)
    prove not order.pages[..count].has(next)
    ways_add_up(request, order.pages[..count])
  }
}

// A complete order that counts as a way really does grant the request.
pub proof fn a_way_grants(request: Request, order: RunningOrder) {
  require order.is_complete(),
    perform(order) returns _,
    request.is_granted_by(perform(order)) returns _
  claim ways_for(request, order.pages) <= 1
  claim if rehearsal_of(order.pages) is not none {
    (ways_for(request, order.pages) == 1) == request.is_granted_by(perform(order))
  }

  claim if ways_for(request, order.pages) > 0 { request.is_granted_by(perform(order)) }

  rehearsal_is_faithful(order)
}

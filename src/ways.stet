// Counts a request's ways, which are the orders that begin with the pages so far and grant it.
part ways_rules

import parallel
import ./performance {
  Rehearsal, is_rehearsal_of, perform, rehearsal_is_faithful, rehearsal_of, rehearse,
}
import ./requests { Request }
import ./running_order { RunningOrder }
import ./script { Page }

pub fn count(request: Request, pages: [Page]) -> Int {
  claim result == ways_for(request, pages)

  start: ProofOnly<List<Page>> = proof_only(pages)
  so_far = rehearse(pages)
  loose = Page.all.filter(page => not pages.has(page))
  if loose.is_empty() { return count_from(request, start, so_far, loose) }

  // One core takes a good part of the two seconds that an answer has, so all of them help.
  counts = parallel.map(loose, page => count_after(request, start, so_far, loose, page))
  prove every few in 0..loose.size + 1 {
    counts[..few].sum() == ways_through(request, pages, loose, few)
  }

  counts.sum()
}

// This and `count_from` call each other, once for each page of an order. This one rehearses `next`,
// and hands the other loose pages to `count_from`.
//
// In both, `pages` are those that `so_far` has rehearsed. Only the claims need them, so they're
// `ProofOnly`, which saves building a list at every step of every order.
fn count_after(
  request: Request,
  pages: ProofOnly<List<Page>>,
  so_far: Rehearsal,
  loose: [Page],
  next: Page,
) -> Int {
  proved require is_rehearsal_of(so_far, pages)
  claim result == ways_among(request, pages + [next], all_but(next, loose))

  rest = loose.filter(other => other != next)
  count_from(request, proof_only(pages + [next]), (copy so_far).after(next), rest)
}

// Judges a complete order, gives up on a hopeless one, or else adds up `count_after` for each page
// that could come next.
fn count_from(
  request: Request,
  pages: ProofOnly<List<Page>>,
  so_far: Rehearsal,
  loose: [Page],
) -> Int {
  proved require is_rehearsal_of(so_far, pages)
  claim result == ways_among(request, pages, loose)

  if loose.is_empty() {
    return if request.is_met_by(so_far.stage, so_far.incidents) { 1 } else { 0 }
  }

  if is_hopeless(request, so_far, loose) {
    proof hopeless_has_no_way(request, pages, loose)
    return 0
  }

  var total = 0
  for at, page in loose {
    // The total so far is the ways that go on with one of the first `at` loose pages.
    invariant total == ways_through(request, pages, loose, at)

    total += count_after(request, pages, so_far, loose, page)
  }

  total
}

// No order of the loose pages could grant the request. This only saves time, and a request may have
// no way long before it shows.
fn is_hopeless(request: Request, so_far: Rehearsal, loose: [Page]) -> Bool {
  match request {
    :priest => so_far.stage.spouses.size == 0 and not loose.any(page => page.has_verb(:marries))
    :prompter => so_far.incidents.has_flag
    :doctor => not so_far.incidents.has_revival and not loose.any(page => page.has_verb(:doses))
    :conductor | :children | :critic | :mother => not so_far.incidents.is_flawless()
  }
}

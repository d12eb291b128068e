// Counts a request's ways, which are the orders that begin with the pages so far and grant it.
import ./lines { Verb }
import ./performance { Rehearsal, rehearse }
import ./requests { Request }
import ./script { Page }

pub fn count(request: Request, pages: [Page]) -> Int {
  count_from(request, rehearse(pages), Page.all.filter(page => not pages.has(page)))
}

fn count_from(request: Request, so_far: Rehearsal, loose: [Page]) -> Int {
  if loose.is_empty() {
    return if request.is_met_by(so_far.stage, so_far.incidents) { 1 } else { 0 }
  }

  if is_hopeless(request, so_far, loose) { return 0 }

  var total = 0
  for page in loose {
    total += count_from(request, (copy so_far).after(page), loose.filter(other => other != page))
  }

  total
}

// No order of the loose pages could grant the request. This only saves time, and a request may have
// no way long before it shows.
fn is_hopeless(request: Request, so_far: Rehearsal, loose: [Page]) -> Bool {
  match request {
    :priest => so_far.stage.spouses.size == 0 and not has_verb(loose, :marries)
    :prompter => so_far.incidents.has_flag
    :doctor => not so_far.incidents.has_revival and not has_verb(loose, :doses)
    :conductor | :children | :critic | :mother => not so_far.incidents.is_flawless()
  }
}

fn has_verb(pages: [Page], verb: Verb) -> Bool {
  pages.any(page => page.lines().any(line => line.verb == verb))
}

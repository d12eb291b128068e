// Says how near a request is, from the pages that have been handed back.
part outlook_rules

import ./requests { Request }
import ./running_order { RunningOrder }
import ./script { Page }
import ./ways { ways_add_up, ways_for }

pub type Outlook =
  | ways(Int)
  | granted
  | lost(to_take_back: List<Page>)  // There has been no way since the first of them.

pub fn of(request: Request, order: RunningOrder) -> Outlook {
  claim match result {
    :ways(count) =>
      not order.is_complete() and count > 0 and count == ways_for(request, order.pages)
    :granted => order.is_complete() and ways_for(request, order.pages) > 0
    :lost(pages) => 0 < pages.size <= order.pages.size
      and pages == order.pages[order.pages.size - pages.size..]
      and is_last_chance(request, order.pages[..order.pages.size - pages.size], order.pages)
  }

  count = ways.count(request, order.pages)
  if count > 0 {
    return if order.is_complete() { :granted } else { :ways(count) }
  }

  for kept in reverse 0..order.pages.size {
    if ways.count(request, order.pages[..kept]) > 0 { return :lost(order.pages[kept..]) }
  }

  panic("every request can be granted")
}

pub fn describe(request: Request, order: RunningOrder) -> Text {
  title = request.title()
  match of(request, order) {
    :ways(count) => "{title}: {ways_text(count)}."
    :granted => "{title}: granted by this order."
    :lost(pages) =>
      "{title}: no way since page {pages[0].letter}. Take back {pages.size.with_noun("page")}."
  }
}

pub data Hint { page: Page, ways: Int }

// The next page that leaves the most ways, or none if there's no way or no page left.
pub fn hint(request: Request, order: RunningOrder) -> Hint? {
  claim (result is none) == (order.is_complete() or ways_for(request, order.pages) == 0)
  claim if result is some(hint) {
    is_best(hint, request, order.pages, Page.all.filter(page => not order.pages.has(page)))
  }

  var best: Hint? = none
  loose = order.loose()
  prove loose == Page.all.filter(page => not order.pages.has(page))
  proof if not order.is_complete() { ways_add_up(request, order.pages) }
  for at, page in loose {
    invariant match best {
      some(hint) => is_best(hint, request, order.pages, loose[..at])
      none => every other in loose[..at] { ways_for(request, order.pages + [other]) == 0 }
    }

    count = ways.count(request, copy order.pages + [page])
    if count > (best?.ways else 0) { best = Hint { page, ways: count } }
  }

  best
}

pub fn Hint.advice(self) -> Text { "Try page {@page.letter}, which leaves {ways_text(@ways)}." }

// Unlike `with_noun`, this writes no commas.
fn ways_text(count: Int) -> Text {
  if count == 1 { "1 way" } else { "{count} ways" }
}

// The rules that handing pages back, `undo` and `again` keep. None of this runs.
part of game

// The pages are all taken, unless one would be a repeat, and then nothing changes. Requests are
// granted only if that completes the order.
spec fn hands_back(batch: [Page], before: Game, after: Game) -> Bool {
  longer = before.place.order.pages + batch
  if any page: Page { longer.count_of(page) > 1 } { return identical(after, before) }

  order = after.place.order
  if order.pages != longer { return false }
  if not order.is_complete() { return changes_only_order(before, after) }
  adds_grants(before.granted, perform(order), before.place.is_helped, after.granted)
    and changes_only_order(Game { ..before, granted: after.granted }, after)
}

// Just the last page is taken back, if there is one.
spec fn undoes(before: Game, after: Game) -> Bool {
  pages = before.place.order.pages
  after.place.order.pages == pages[..max(pages.size - 1, 0)] and changes_only_order(before, after)
}

// Every page is taken back and the help ends, but the aim stays.
spec fn starts_again(before: Game, after: Game) -> Bool {
  order = after.place.order
  order.pages == [] and moves_to(Place { ..before.place, order, is_helped: false }, before, after)
}

// The pages that have been handed back, in order.
import ./script { Page }

pub type RunningOrder { pub readonly pages: List<Page> = [] }
  // No page is handed back twice.
  claim every page: Page { @pages.count_of(page) <= 1 }

pub data Repeated { page: Page }

pub fn RunningOrder.new() -> RunningOrder { RunningOrder {} }

// Takes all of the pages, or fails and takes none.
pub fn RunningOrder.hand_back(edit self, pages: [Page]) {
  claim succeeds == every page: Page { (old @pages + pages).count_of(page) <= 1 }
  claim @pages == if succeeds { old @pages + pages } else { old @pages }
  claim if fails Repeated { page } { (old @pages + pages).count_of(page) > 1 }

  longer = @pages + pages
  if Page.all.first_where(page => longer.count(other => other == page) > 1) is some(page) {
    fail Repeated { page }
  }

  @pages = longer
}

// Removes the last page, and returns it.
pub fn RunningOrder.take_back(edit self) -> Page? {
  claim match result {
    some(page) => old @pages == @pages + [page]
    none => (old @pages).size == 0 and @pages.size == 0
  }

  @pages.pop()
}

// The pages that are still in the orchestra.
pub fn RunningOrder.loose(self) -> List<Page> {
  claim every page: Page { result.has(page) != @pages.has(page) }

  Page.all.filter(page => not @pages.has(page))
}

pub fn RunningOrder.is_complete(self) -> Bool {
  claim result == every page: Page { @pages.count_of(page) == 1 }

  Page.all.all(page => @pages.has(page))
}

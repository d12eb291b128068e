// The rules that handing pages back, `undo` and `again` keep. None of this runs.
part of game

spec fn pages_after(pages: [Page], command: Command?) -> [Page] {
  match command {
    some(:hand_back(batch)) if every page: Page { (pages + batch).count_of(page) <= 1 } =>
      pages + batch
    some(:undo) if pages.size > 0 => pages[..pages.size - 1]
    some(:again) => []
    else => pages
  }
}

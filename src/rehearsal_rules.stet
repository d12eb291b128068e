// The terms in which a rehearsal's claims are stated, and their lemmas. None of this runs.
part of performance

// This is none only if a rehearsal of the pages would never return.
pub spec fn rehearsal_of(pages: [Page]) -> Rehearsal? {
  last = pages.last() else return Rehearsal {}
  before = try rehearsal_of(pages[..pages.size - 1])
  after_if_it_returns(before, last)
}

// `rehearsal_of` can't call `Rehearsal.after` itself. That may panic, and inside a recursive spec
// function the prover won't suppose that a call returns. But it takes an ordinary function with an
// optional result to be none if it doesn't return, so `some` tells a proof that `after` did.
// See `stet doc PROVE-MORE.grows`.
fn after_if_it_returns(before: Rehearsal, page: Page) -> Rehearsal? { before.after(page) }

pub spec fn is_rehearsal_of(rehearsal: Rehearsal, pages: [Page]) -> Bool {
  rehearsal_of(pages) is some(expected) and identical(rehearsal, expected)
}

// Whatever a rehearsal finds, the performance of the same pages does too.
pub proof fn rehearsal_is_faithful(order: RunningOrder) {
  require perform(order) returns _
  claim if rehearsal_of(order.pages) is some(rehearsal) {
    identical(rehearsal.stage, perform(order).stage)
      and rehearsal.incidents == incidents_in(beats_of(perform(order).scenes))
  }

  keeps_step(order, order.pages.size)
}

// After the order's first `count` pages, a rehearsal has the same mentions, stage and incidents as
// `perform` has at that point in its loop. The proof goes page by page, and then line by line.
// `f.given(…).after(n)` holds f's variables after n turns of its loop, and `after(n, at)` holds
// them after `at` turns of the inner loop as well.
proof fn keeps_step(order: RunningOrder, count: Size) {
  require perform(order) returns _, count <= order.pages.size
  claim if rehearsal_of(order.pages[..count]) is some(rehearsal) {
    rehearsal.mentions == perform.given(order).after(count).mentions
      and identical(rehearsal.stage, perform.given(order).after(count).stage)
      and rehearsal.incidents == incidents_in(beats_of(perform.given(order).after(count).scenes))
  }

  decreases count

  if count > 0 and rehearsal_of(order.pages[..count]) is not none {
    keeps_step(order, count - 1)
    prove order.pages[..count][..count - 1] == order.pages[..count - 1]
    if rehearsal_of(order.pages[..count - 1]) is some(before) {
      page = order.pages[count - 1]
      prove before.after(page) returns _
      prove every at in 0..page.lines().size + 1 {
        Rehearsal.after.given(before, page).after(at).mentions
            == perform.given(order).after(count - 1, at).mentions
          and identical(
            Rehearsal.after.given(before, page).after(at).stage,
            perform.given(order).after(count - 1, at).stage,
          )
          and Rehearsal.after.given(before, page).after(at).incidents == incidents_in(
            beats_of(perform.given(order).after(count - 1).scenes)
              + perform.given(order).after(count - 1, at).beats
          )
      }
    }
  }
}

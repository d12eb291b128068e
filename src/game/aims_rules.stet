// The rules that `aim`, `hint` and `rewind` keep. None of this runs.
part of game

spec fn takes_aim(aim: Aim, before: Game, after: Game) -> Bool {
  match aim {
    :at(request) => moves_to(Place { ..before.place, aim: request }, before, after)
    :off => moves_to(Place { ..before.place, aim: none }, before, after)
    :unknown => identical(after, before)
  }
}

// With no aim, `hint` aims at the first request that isn't granted. The reply ends by naming a page
// whenever the aim has a hint, and only then is it help.
spec fn gives_hint(before: Game, rows: [Text], after: Game) -> Bool {
  aim = before.place.aim else Request.all.first_where(request => not before.granted.has(request))
  request = aim else return identical(after, before)
  aimed = Place { ..before.place, aim: request }
  match outlook.hint(request, aimed.order) {
    some(hint) =>
      rows.last() == hint.advice() and moves_to(Place { ..aimed, is_helped: true }, before, after)
    none => rows.last() == outlook.describe(request, aimed.order) and moves_to(aimed, before, after)
  }
}

// The fewest pages are taken back that leave the aim a way. With no aim, none is.
spec fn rewinds(before: Game, after: Game) -> Bool {
  request = before.place.aim else return identical(after, before)
  is_last_chance(request, after.place.order.pages, before.place.order.pages)
    and changes_only_order(before, after)
}

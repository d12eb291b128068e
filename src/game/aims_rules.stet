// The rules that `aim`, `hint` and `rewind` keep. None of this runs.
part of game

spec fn aim_after(aim: Request?, granted: Map<Request, Mark>, command: Command?) -> Request? {
  match command {
    some(:aim(:at(request))) => request
    some(:aim(:off)) => none
    some(:hint) if aim is none => Request.all.first_where(request => not granted.has(request))
    else => aim
  }
}

// The reply ends by naming a page whenever the aim has a hint, and only then is it help.
spec fn gives_hint(before: Game, rows: [Text], after: Game) -> Bool {
  request = after.place.aim else return after.place.is_helped == before.place.is_helped
  match outlook.hint(request, after.place.order) {
    some(hint) => rows.last() == hint.advice() and after.place.is_helped
    none => rows.last() == outlook.describe(request, after.place.order)
      and after.place.is_helped == before.place.is_helped
  }
}

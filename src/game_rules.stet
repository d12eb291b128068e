// Says which rule each command keeps. None of this runs.
part of game

// Each rule says what becomes of the whole game, so a command changes only what its rule names.
// `rows` is the reply.
spec fn obeys(command: Command, before: Game, rows: [Text], after: Game) -> Bool {
  match command {
    :hand_back(batch) => hands_back(batch, before, after)
    :undo => undoes(before, after)
    :again => starts_again(before, after)
    :aim(aim) => takes_aim(aim, before, after)
    :hint => gives_hint(before, rows, after)
    :rewind => rewinds(before, after)
    :bookmark => keeps_place(before, after)
    :back => goes_back(before, after)
    :why(passage) =>
      identical(after, before) and answers_why(rows, perform(before.place.order), passage)
    :note => identical(after, before) and answers_note(rows, before.place.order)
    :pages | :stage | :requests | :outlooks | :help => identical(after, before)
    :quit => identical(after, Game { ..before, is_over: true })
  }
}

// The player is now at this place, and nothing else has changed.
spec fn moves_to(place: Place, before: Game, after: Game) -> Bool {
  identical(after, Game { ..before, place })
}

spec fn changes_only_order(before: Game, after: Game) -> Bool {
  moves_to(Place { ..before.place, order: after.place.order }, before, after)
}

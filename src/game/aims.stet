// `aim`, `hint` and `rewind`, which look ahead.
part of game

fn Game.list_outlooks(self) -> List<Text> {
  Request.all.map(request => outlook.describe(request, @place.order))
}

fn Game.take_aim(edit self, aim: Aim) -> Text {
  claim takes_aim(aim, old self, self)

  match aim {
    :at(request) => {
      @place.aim = request
      outlook.describe(request, @place.order)
    }
    :off => {
      @place.aim = none
      "You aren't aiming at any request now."
    }
    :unknown => "You can aim at {prose.series(Request.all.map(request => "{request.name}"), "or")}."
  }
}

fn Game.hint(edit self) -> List<Text> {
  claim gives_hint(old self, result, self)

  request = @place.aim
    else Request.all.first_where(request => not @granted.has(request))
    else return ["All the requests have been granted."]
  chosen: List<Text> = if @place.aim is none { ["Aiming at the {request.name}."] } else { [] }
  @place.aim = request

  hint = outlook.hint(request, @place.order)
    else return chosen + [outlook.describe(request, @place.order)]
  @place.is_helped = true
  chosen + [hint.advice()]
}

fn Game.rewind(edit self) -> List<Text> {
  claim rewinds(old self, self)

  request = @place.aim else return ["You aren't aiming at any request, so nothing was taken back."]
  match outlook.of(request, @place.order) {
    :ways(_) => ["There is still a way to please the {request.name}, so nothing was taken back."]
    :granted => ["This order already pleases the {request.name}, so nothing was taken back."]
    :lost(pages) => {
      for taken in 0..pages.size {
        invariant @place.order.pages
          == (old @place.order.pages)[..(old @place.order.pages).size - taken]

        _ = @place.order.take_back()
      }

      [blown_away(pages)] + @place.summary()
    }
  }
}

// Granting requests after the last page, and `requests`, which shows their marks.
part of game

// Whether the player found a request's order without help.
table Mark | box: Str {
  helped   | "[h]"
  unhelped | "[x]"
}

table Mark.improves_on(self, earlier: Mark?) -> Bool {
  _         | none          => true
  :unhelped | some(:helped) => true
  _         | _             => false
}

fn Game.grant_requests(edit self, show: Performance) -> List<Text> {
  claim adds_grants(old @granted, show, @place.is_helped, @granted)

  mark: Mark = if @place.is_helped { :helped } else { :unhelped }
  fresh = Request.all.filter(request => {
    mark.improves_on(@granted.get(request)) and request.is_granted_by(show)
  })

  for at, request in fresh {
    invariant every other: Request {
      @granted.get(other)
        == if fresh[..at].has(other) { some(mark) } else { (old @granted).get(other) }
    }

    @granted[request] = mark
  }

  score = if @granted.size == Request.all.size {
    "Bravissimo! Every request has been granted, and even the wind applauds."
  } else {
    "Requests granted: {@granted.size} of {Request.all.size}. Type requests to see them all."
  }

  fresh.flat_map(request => @checkbox(request)) + [score]
}

fn Game.list_requests(self) -> List<Text> { Request.all.flat_map(request => @checkbox(request)) }

fn Game.checkbox(self, request: Request) -> List<Text> {
  prose.paragraph("  {@granted.get(request)?.box else "[ ]"} ", request.wish)
}

// The rule that granting keeps. None of this runs.
part of game

// A request becomes an [x] only by an unhelped performance that grants it, and then stays one.
spec fn adds_grants(
  before: Map<Request, Mark>,
  show: Performance,
  is_helped: Bool,
  after: Map<Request, Mark>,
) -> Bool {
  every request: Request {
    after.has(request) == (before.has(request) or request.is_granted_by(show))
      and (after.get(request) == :unhelped)
        == (before.get(request) == :unhelped or (request.is_granted_by(show) and not is_helped))
  }
}

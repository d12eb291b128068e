// Runs through pages by the performance's own rules, but writes no scenes down. That's quick enough
// to try every order, since those that begin alike can share a rehearsal.
part of performance

pub type Rehearsal {
  mentions: List<Mention> = [],
  pub readonly stage: Stage = Stage.new(),
  pub readonly incidents: Incidents = Incidents {},
}

pub fn rehearse(pages: [Page]) -> Rehearsal {
  var rehearsal = Rehearsal {}
  for page in pages { rehearsal = rehearsal.after(page) }
  rehearsal
}

pub fn Rehearsal.after(take self, page: Page) -> Rehearsal {
  var mentions = take @mentions, stage = take @stage, incidents = @incidents
  for at, line in page.lines() {
    readings = read_aloud(line, Place { page, line_number: at + 1 }, edit mentions)
    match act_out(line, readings, edit stage) {
      none => incidents.has_flag = true
      some(:protested(_)) => incidents.has_protest = true
      some(:done(some(:revives(_)))) => incidents.has_revival = true
      some(:done(_)) => {}
    }
  }

  Rehearsal { mentions, stage, incidents }
}

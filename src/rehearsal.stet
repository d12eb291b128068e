// Runs through pages by the performance's own rules, but writes no scenes down. That's quick enough
// to try every order, since those that begin alike can share a rehearsal.
part of performance

pub type Rehearsal {
  mentions: List<Mention> = [],
  pub readonly stage: Stage = Stage.new(),
  pub readonly incidents: Incidents = Incidents {},
}

pub fn rehearse(pages: [Page]) -> Rehearsal {
  claim is_rehearsal_of(result, pages)

  var rehearsal = Rehearsal {}
  for at, page in pages {
    invariant is_rehearsal_of(rehearsal, pages[..at])

    rehearsal = rehearsal.after(page)
  }

  rehearsal
}

pub fn Rehearsal.after(take self, page: Page) -> Rehearsal {
  // A flag or a protest can't be undone, and a wedding or a revival takes a line that calls for it.
  claim if @incidents.has_flag { result.incidents.has_flag }
  claim if @incidents.has_protest { result.incidents.has_protest }
  claim if result.stage.spouses.size > 0 { @stage.spouses.size > 0 or page.has_verb(:marries) }
  claim if result.incidents.has_revival { @incidents.has_revival or page.has_verb(:doses) }

  var mentions = take @mentions, stage = take @stage, incidents = @incidents
  for at, line in page.lines() {
    invariant if incidents.has_revival { (old @incidents).has_revival or page.has_verb(:doses) }

    readings = read_aloud(line, Label { page, line_number: at + 1 }, edit mentions)
    match act_out(line, readings, edit stage) {
      none => incidents.has_flag = true
      some(:protested(_)) => incidents.has_protest = true
      some(:done(some(:revives(_)))) => incidents.has_revival = true
      some(:done(_)) => {}
    }
  }

  Rehearsal { mentions, stage, incidents }
}

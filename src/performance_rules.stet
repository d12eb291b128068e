// The terms in which a performance's claims are stated, and one lemma. None of this runs.
part of performance

pub spec fn beats_of(scenes: [Scene]) -> [Beat] { scenes.flat_map(scene => scene.beats) }

pub spec fn incidents_in(beats: [Beat]) -> Incidents {
  Incidents {
    has_flag: beats.any(beat => beat.outcome is none),
    has_protest: beats.any(beat => beat.outcome is some(:protested(_))),
    has_revival: beats.any(beat => beat.outcome is some(:done(some(:revives(_))))),
  }
}

// These are the first lines of the page, in order and rightly numbered.
spec fn starts_page(beats: [Beat], page: Page) -> Bool {
  beats.size <= page.lines().size and every at, beat in beats {
    beat.line == page.lines()[at] and beat.label.page == page and beat.label.line_number == at + 1
  }
}

spec fn is_all_read_right(beats: [Beat]) -> Bool {
  every at, beat in beats {
    is_read_right(beat.line, beat.label, beat.readings, said_in(beats[..at]))
  }
}

// Acting the lines one after another, from a bare stage, gives their outcomes and then this stage.
spec fn leads_to(beats: [Beat], stage: Stage) -> Bool {
  last = beats.last() else return is_bare(stage)
  any before: Stage {
    leads_to(beats[..beats.size - 1], before) and is_acted_right(last, before, stage)
  }
}

// A line with a missing meaning is flagged, and changes nothing. Any other goes to the singers.
spec fn is_acted_right(beat: Beat, before: Stage, after: Stage) -> Bool {
  opaque
  lacks_meaning = beat.readings.any(reading => reading.meaning() is none)
  match beat.outcome {
    none => lacks_meaning and identical(after, before)
    some(outcome) => not lacks_meaning and any deed: Deed {
      is_called_for(deed, beat.line.verb, beat.readings.filter_map(reading => reading.meaning()))
        and is_outcome_of(outcome, before, deed, after)
    }
  }
}

spec fn said_in(beats: [Beat]) -> [Mention] {
  beats.flat_map(beat => said(beat.readings, beat.label))
}

// What the narrator has mentioned by reading these phrases, in order.
spec fn said(readings: [Reading], label: Label) -> [Mention] {
  readings.filter_map(reading => reading.meaning()).map(candidate => Mention { candidate, label })
}

// Those who have a part in the line so far. They're named anywhere in it, or were meant earlier.
spec fn cast_of(line: Line, earlier: [Reading]) -> [Candidate] {
  line.parts.filter_map(part => if part.phrase is :name(candidate) { candidate } else { none })
    + earlier.filter_map(reading => if reading is :reference(_) { reading.meaning() } else { none })
}

// Each phrase is read in the light of what was heard before the line, and of the line so far.
spec fn is_read_right(line: Line, label: Label, readings: [Reading], heard: [Mention]) -> Bool {
  opaque
  readings.size == line.parts.size and every at, reading in readings {
    is_reading_of(
      line.parts[at].phrase,
      reading,
      heard + said(readings[..at], label),
      cast_of(line, readings[..at]),
    )
  }
}

spec fn is_reading_of(
  phrase: Phrase,
  reading: Reading,
  heard: [Mention],
  in_line: [Candidate],
) -> Bool {
  opaque
  match reading {
    :name(candidate) => phrase == :name(candidate)
    :reference(binding) => phrase == :reference(binding.reference)
      and takes_the_latest(binding, heard, in_line)
      and has_true_excuses(binding, heard, in_line)
      and (binding.antecedent is none)
        == not has_possible_meaning(binding.reference, heard, in_line)
  }
}

spec fn takes_the_latest(binding: Binding, heard: [Mention], in_line: [Candidate]) -> Bool {
  reference = binding.reference
  if not must_pass_over(reference, in_line) {
    return binding.passed_over is none and is_latest(binding.antecedent, reference, heard, in_line)
  }

  is_latest(binding.passed_over, reference, heard, in_line) and match binding.passed_over {
    some(first) => is_latest(binding.antecedent, reference, heard, in_line + [first.candidate])
    none => binding.antecedent is none
  }
}

spec fn is_latest(
  mention: Mention?,
  reference: Reference,
  heard: [Mention],
  excluded: [Candidate],
) -> Bool {
  match mention {
    some(latest) => can_mean(reference, latest.candidate, excluded) and any at in 0..heard.size {
      heard[at] == latest and every later in at + 1..heard.size {
        not can_mean(reference, heard[later].candidate, excluded)
      }
    }
    none => every other in heard { not can_mean(reference, other.candidate, excluded) }
  }
}

// Somebody is ruled out just when they're of the right kind, have a part in the line, and were
// mentioned since the last mention of whoever is meant.
spec fn has_true_excuses(binding: Binding, heard: [Mention], in_line: [Candidate]) -> Bool {
  every candidate: Candidate {
    binding.ruled_out.has(candidate)
      == (can_mean(binding.reference, candidate, [])
        and in_line.has(candidate)
        and any at in 0..heard.size {
          heard[at].candidate == candidate and every later in at..heard.size {
            heard[later].candidate != binding.antecedent?.candidate
          }
        })
  }
}

// Somebody who fits has been mentioned, or two of them have if "other" has to pass over one.
spec fn has_possible_meaning(reference: Reference, heard: [Mention], in_line: [Candidate]) -> Bool {
  any mention in heard {
    can_mean(reference, mention.candidate, in_line)
      and (not must_pass_over(reference, in_line) or any other in heard {
        other.candidate != mention.candidate and can_mean(reference, other.candidate, in_line)
      })
  }
}

// "The other one" was given no meaning, though its line already had a singer, and a singer outside
// the line had been heard of.
spec fn is_wrongly_flagged(
  reading: Reading,
  line: Line,
  earlier: [Reading],
  heard: [Mention],
) -> Bool {
  reading is :reference(binding)
    and binding.reference is :other_one
    and binding.antecedent is none
    and (any singer: Singer { cast_of(line, earlier).has(:singer(singer)) })
    and any mention in heard {
      mention.candidate is :singer(_) and not cast_of(line, earlier).has(mention.candidate)
    }
}

spec fn has_no_doubling(readings: [Reading]) -> Bool {
  every at, reading in readings {
    if reading is :reference(_) and reading.meaning() is some(candidate) {
      every other in 0..readings.size { other == at or readings[other].meaning() != candidate }
    }
  }
}

// `why` and the note perform the order again. They find each page just as the player heard it,
// whatever has been handed back since.
pub proof fn later_pages_change_nothing(order: RunningOrder, longer: RunningOrder) {
  require order.pages.is_prefix_of(longer.pages)
  require perform(order) returns _, perform(longer) returns _
  claim perform(order).scenes.is_prefix_of(perform(longer).scenes)

  prove every n in 0..order.pages.size + 1 {
    identical(perform.given(order).after(n).scenes, perform.given(longer).after(n).scenes)
      and identical(perform.given(order).after(n).mentions, perform.given(longer).after(n).mentions)
      and identical(perform.given(order).after(n).stage, perform.given(longer).after(n).stage)
  }

  prove every n in order.pages.size..longer.pages.size + 1 {
    perform(order).scenes.is_prefix_of(perform.given(longer).after(n).scenes)
  }

  prove perform(longer).scenes == perform.given(longer).after(longer.pages.size).scenes
}

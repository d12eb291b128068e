// Reads the pages aloud in their running order, and has the singers act on each line.
part performance_rules, rehearsal, rehearsal_rules

import ./cast { Candidate, Singer }
import ./lines { Line, Phrase, is_called_for }
import ./references { Reference, can_mean, must_pass_over }
import ./running_order { RunningOrder }
import ./script { Page }
import ./stage { Deed, Outcome, Stage, is_bare, is_outcome_of }

// Which line of the script is meant, as in B2.
pub data Label { page: Page, line_number: Int }

pub fn Label.text(self) -> Text { "{@page.letter}{@line_number}" }

pub data Mention { candidate: Candidate, label: Label }

// What a reference meant, and why.
pub data Binding {
  reference: Reference,
  antecedent: Mention?,
  passed_over: Mention?,       // by the word "other"
  ruled_out: List<Candidate>,  // They were more recent, but already had a part in the line.
}

pub type Reading = name(Candidate) | reference(Binding)

pub fn Reading.meaning(self) -> Candidate? {
  match self {
    :name(candidate) => candidate
    :reference(binding) => binding.antecedent?.candidate
  }
}

// A line as it was performed.
pub data Beat {
  label: Label,
  line: Line,
  readings: List<Reading>,  // There's one for each of the line's phrases.
  outcome: Outcome?,        // This is none if the line was flagged, so that nobody could act on it.
}

pub fn Beat.is_flagged(self) -> Bool { @outcome is none }

pub fn Beat.is_protested(self) -> Bool { @outcome is some(:protested(_)) }

pub data Scene { page: Page, beats: List<Beat> }

pub type Performance {
  pub readonly scenes: List<Scene> = [],
  pub readonly mentions: List<Mention> = [],  // oldest first
  pub readonly stage: Stage = Stage.new(),
}

// What has happened at least once, and can't be told from the stage.
pub data Incidents { has_flag: Bool = false, has_protest: Bool = false, has_revival: Bool = false }

pub fn Incidents.is_flawless(self) -> Bool { not @has_flag and not @has_protest }

// Nothing is kept from one performance to the next, so every reference is resolved afresh.
pub fn perform(order: RunningOrder) -> Performance {
  claim result.scenes.map(scene => scene.page) == order.pages
  claim every scene in result.scenes {
    scene.beats.size == scene.page.lines().size and starts_page(scene.beats, scene.page)
  }

  // The mentions are just what the narrator has said, in order. Each line was read in the light of
  // those before it, and acted on the stage that the lines before it had left.
  spec all_beats = beats_of(result.scenes)
  claim result.mentions == said_in(all_beats)
  claim is_all_read_right(all_beats)
  claim leads_to(all_beats, result.stage)

  var scenes = List<Scene>(), mentions = List<Mention>(), stage = Stage.new()
  for page in order.pages {
    invariant mentions == said_in(beats_of(scenes))
    invariant is_all_read_right(beats_of(scenes))  // Each page is read after those before it.
    invariant leads_to(beats_of(scenes), stage)    // The stage carries over from page to page.

    var beats = List<Beat>()
    for at, line in page.lines() {
      invariant beats.size == at and starts_page(beats, page)
      invariant mentions == said_in(beats_of(scenes) + beats)
      invariant is_all_read_right(beats_of(scenes) + beats)
      invariant leads_to(beats_of(scenes) + beats, stage)

      beats.push(perform_line(line, Label { page, line_number: at + 1 }, edit mentions, edit stage))
    }

    scenes.push(Scene { page, beats })
  }

  Performance { scenes, mentions, stage }
}

pub fn Performance.beats(self) -> List<Beat> {
  claim result == beats_of(@scenes)

  @scenes.flat_map(scene => scene.beats)
}

pub fn Performance.incidents(self) -> Incidents {
  claim result == incidents_in(beats_of(@scenes))

  beats = @beats()
  Incidents {
    has_flag: beats.any(beat => beat.is_flagged()),
    has_protest: beats.any(beat => beat.is_protested()),
    has_revival: beats.any(beat => beat.outcome is some(:done(some(:revives(_))))),
  }
}

// Everything that has been mentioned, with the most recent first.
pub fn Performance.by_recency(self) -> List<Candidate> {
  var candidates = List<Candidate>()
  for mention in reverse @mentions { candidates.push_unique(mention.candidate) }
  candidates
}

fn perform_line(line: Line, label: Label, edit mentions: List<Mention>, edit stage: Stage) -> Beat {
  claim result.line == line and result.label == label
  claim mentions == old mentions + said(result.readings, label)
  claim is_read_right(line, label, result.readings, old mentions)
  claim is_acted_right(result, old stage, stage)

  readings = read_aloud(line, label, edit mentions)
  outcome = act_out(line, readings, edit stage)
  Beat { label, line, readings, outcome }
}

// Returns none if the line is flagged.
fn act_out(line: Line, readings: [Reading], edit stage: Stage) -> Outcome? {
  if readings.any(reading => reading.meaning() is none) { return none }
  stage.act(line.deed(readings.filter_map(reading => reading.meaning())))
}

// Whatever the narrator says is a mention, by name or not, even if the line comes to nothing.
fn read_aloud(line: Line, label: Label, edit mentions: List<Mention>) -> List<Reading> {
  claim mentions == old mentions + said(result, label)
  claim is_read_right(line, label, result, old mentions)
  claim every at, reading in result {
    not is_wrongly_flagged(reading, line, result[..at], old mentions)
  }

  // No reference gives anybody a second part in the line.
  claim has_no_doubling(result)

  var in_line = line.named(), readings = List<Reading>()
  for done, part in line.parts {
    invariant readings.size == done
    invariant mentions == old mentions + said(readings, label)
    invariant in_line == cast_of(line, readings)
    invariant has_no_doubling(readings)
    invariant every reading in readings {
      if reading.meaning() is some(candidate) {
        in_line.has(candidate) and (reading is :name(_) or not cast_of(line, []).has(candidate))
      }
    }

    invariant every at, reading in readings {
      is_reading_of(
        line.parts[at].phrase,
        reading,
        old mentions + said(readings[..at], label),
        cast_of(line, readings[..at]),
      )
    }

    reading = read_phrase(part.phrase, mentions, in_line)
    if reading.meaning() is some(candidate) {
      in_line.push_unique(candidate)
      mentions.push(Mention { candidate, label })
    }

    readings.push(reading)
  }

  readings
}

fn read_phrase(phrase: Phrase, mentions: [Mention], in_line: [Candidate]) -> Reading {
  claim is_reading_of(phrase, result, mentions, in_line)

  match phrase {
    :name(candidate) => :name(candidate)
    :reference(reference) => :reference(bind(reference, mentions, in_line))
  }
}

fn bind(reference: Reference, mentions: [Mention], in_line: [Candidate]) -> Binding {
  claim result.reference == reference
  claim takes_the_latest(result, mentions, in_line)
  claim has_true_excuses(result, mentions, in_line)
  claim result.passed_over is none or result.ruled_out.is_empty()
  claim (result.antecedent is none) == not has_possible_meaning(reference, mentions, in_line)

  candidates = mentions.map(mention => mention.candidate)
  resolution = reference.resolve(candidates, in_line)
  more_recent = candidates[(resolution.antecedent else 0)..]
  Binding {
    reference,
    antecedent: resolution.antecedent.map(at => mentions[at]),
    passed_over: resolution.passed_over.map(at => mentions[at]),
    ruled_out: in_line.filter(other => reference.fits(other, []) and more_recent.has(other)),
  }
}

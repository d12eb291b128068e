// Works out what a pronoun, or a phrase such as "the other one", means after what has been read.
part references_rules

import ./cast { Candidate, Kind }

// What a reference can stand for.
pub type Sought = man | woman | singer | prop

table Sought.includes(self, kind: Kind) -> Bool {
  :man or :singer   | :man   => true
  :woman or :singer | :woman => true
  :prop             | :prop  => true
  _                 | _      => false
}

pub table Reference | words: Str      | sought: Sought | says_other: Bool {
  he                | "he"            | :man           | false
  him               | "him"           | :man           | false
  she               | "she"           | :woman         | false
  her               | "her"           | :woman         | false
  it                | "it"            | :prop          | false
  other_man         | "the other man" | :man           | true
  other_one         | "the other one" | :singer        | true
}

claim every reference: Reference {
  reference.says_other == (reference is :other_man | :other_one)
}

// The other claims go by a reference's case, but the script and the player go by its words.
claim every reference: Reference {
  reference.says_other == reference.words.starts_with("the other ") and match reference.words {
    "he" | "him" | "the other man" => reference.sought is :man
    "she" | "her" => reference.sought is :woman
    "the other one" => reference.sought is :singer
    "it" => reference.sought is :prop
    else => false
  }
}

// `in_line` holds those who already have a part in the line, so "he stabs him" takes two men.
pub fn Reference.fits(self, candidate: Candidate, in_line: [Candidate]) -> Bool {
  claim result
    == (not in_line.has(candidate) and match self {
      :he | :him | :other_man => candidate is :singer(:orlando | :tonio)
      :she | :her => candidate is :singer(:lucinda | :marietta)
      :other_one => candidate is :singer(_)
      :it => candidate is :prop(_)
    })

  @sought.includes(candidate.kind()) and not in_line.has(candidate)
}

// Both are positions in the list of mentions.
pub data Resolution {
  antecedent: Size?,   // This is none if the reference has no possible meaning.
  passed_over: Size?,  // The latest mention that fits, if "other" passed over it.
}

// `mentions` lists everything that has been mentioned, oldest first, with repeats.
pub fn Reference.resolve(self, mentions: [Candidate], in_line: [Candidate]) -> Resolution {
  // Whatever it means was mentioned, and fits.
  claim if result.antecedent is some(at) { at < mentions.size and @fits(mentions[at], in_line) }

  // A pronoun takes the latest mention that fits, and has no meaning only if none does. So does
  // "the other", if its line has somebody for it to be other than.
  claim if not must_pass_over(self, in_line) {
    result.passed_over is none and is_latest_fit(self, mentions, in_line, result.antecedent)
  }

  // Otherwise it passes over that one, and takes the latest that fits and is somebody else.
  claim if must_pass_over(self, in_line) {
    is_latest_fit(self, mentions, in_line, result.passed_over) and match result.passed_over {
      some(at) => is_latest_fit(self, mentions, in_line + [mentions[at]], result.antecedent)
      none => result.antecedent is none
    }
  }

  latest = @find_latest_fit(mentions, in_line)
  passes_over = @says_other and not in_line.any(candidate => @sought.includes(candidate.kind()))
  if not passes_over { return Resolution { antecedent: latest, passed_over: none } }

  at = latest else return Resolution { antecedent: none, passed_over: none }
  Resolution { antecedent: @find_latest_fit(mentions, in_line + [mentions[at]]), passed_over: at }
}

fn Reference.find_latest_fit(self, mentions: [Candidate], excluded: [Candidate]) -> Size? {
  mentions.find_last_where(candidate => @fits(candidate, excluded))
}

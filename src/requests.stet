// Endings that the audience hopes for, which give the player something to aim at.
import ./performance { Performance }

// The easiest come first.
pub table Request | wish: Str {
  priest          | "The priest wants a wedding."
  prompter        | "The prompter wants every reference to have a meaning."
  doctor          | "The doctor wants to see somebody brought back to life."
  conductor       | "The conductor wants a flawless night, with no flags and no protests."
  children        | "The children want a flawless night that leaves nobody dead."
  critic          | "The critic wants a flawless night that leaves Tonio dead."
  mother          | "Tonio's mother wants a flawless night that leaves Tonio and Lucinda alive and wed."
}

// Judges a performance of all the pages.
pub fn Request.is_granted_by(self, show: Performance) -> Bool {
  beats = show.beats()
  stage = show.stage
  is_flawless = not beats.any(beat => beat.is_flagged() or beat.is_protested())
  match self {
    :priest => stage.spouses.size > 0
    :prompter => not beats.any(beat => beat.is_flagged())
    :doctor => beats.any(beat => beat.outcome is some(:done(some(:revives(_)))))
    :conductor => is_flawless
    :children => is_flawless and stage.dead.size == 0
    :critic => is_flawless and stage.dead.has(:tonio)
    :mother => is_flawless
      and stage.spouses.get(:tonio) == :lucinda
      and not stage.dead.has(:tonio)
      and not stage.dead.has(:lucinda)
  }
}

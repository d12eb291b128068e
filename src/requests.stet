// Endings that the audience hopes for, which give the player something to aim at.
import ./performance { Incidents, Performance }
import ./stage { Stage }

// The easiest come first.
pub table Request | wish: Str {
  priest          | "The priest wants a wedding."
  prompter        | "The prompter wants every reference to have a meaning."
  doctor          | "The doctor wants to see somebody brought back to life."
  conductor       | "The conductor wants a flawless night, with no flags and no protests."
  children        | "The children want a flawless night that leaves nobody dead."
  critic          | "The critic wants a flawless night that leaves Tonio dead."
  mother          | "Tonio's mother wants a flawless night that leaves Tonio and Lucinda alive and wed."
}

pub fn Request.title(self) -> Text { @name[..1].upper_ascii() + @name[1..] }

// Judges a performance of all the pages.
pub fn Request.is_granted_by(self, show: Performance) -> Bool {
  @is_met_by(show.stage, show.incidents())
}

// Judges how a performance or a rehearsal ended.
pub fn Request.is_met_by(self, stage: Stage, incidents: Incidents) -> Bool {
  is_flawless = incidents.is_flawless()
  match self {
    :priest => stage.spouses.size > 0
    :prompter => not incidents.has_flag
    :doctor => incidents.has_revival
    :conductor => is_flawless
    :children => is_flawless and stage.dead.size == 0
    :critic => is_flawless and stage.dead.has(:tonio)
    :mother => is_flawless
      and stage.spouses.get(:tonio) == :lucinda
      and not stage.dead.has(:tonio)
      and not stage.dead.has(:lucinda)
  }
}

// The narrator's script. Its pages are lettered as they landed, which isn't an order that works.
import ./lines { Line, Verb }

pub table Page | letter: Str | title: Str {
  a            | "A"         | "The Blow"
  b            | "B"         | "The Pledge"
  c            | "C"         | "The Remedy"
  d            | "D"         | "The Refusal"
  e            | "E"         | "The Wedding"
  f            | "F"         | "The Serenade"
  g            | "G"         | "The Apothecary"
  h            | "H"         | "The Baron"
  i            | "I"         | "The Pardon"
}

pub fn Page.lines(self) -> [Line] { script[Int(self)] }

pub fn Page.has_verb(self, verb: Verb) -> Bool { @lines().any(line => line.verb == verb) }

const script: List<List<Line>> = Page.all.map(page => write_page(page))

// Outside its brackets a line has no pronouns, so the program note can name everyone.
fn write_page(page: Page) -> List<Line> {
  match page {
    :a => [
      Line(:takes, "[the other man], pale with jealousy, seizes [the dagger]."),
      Line(:stabs, "[he] stabs [the other one] with [it], in C minor."),
    ]
    :b => [
      Line(:loves, "[he] falls in love with [her] in waltz time."),
      Line(:gives, "[he] kneels in the wet grass and gives [it] to [her]."),
    ]
    :c => [
      Line(:doses, "[she] doses [him] with [it], ignoring the label."),
      Line(:loves, "[the other man], looking on, falls in love with [her]."),
    ]
    :d => [
      Line(:spurns, "[she] spurns [him] with a single trill."),
      Line(:loves, "[she] falls in love with [the other man] out of spite."),
    ]
    :e => [
      Line(:loves, "[she] falls in love with [him] as the bells begin."),
      Line(:marries, "[he] marries [her] before the rain can start."),
    ]
    :f => [
      Line(:sings, "[Tonio] sings for eleven minutes under the wrong balcony."),
      Line(:loves, "[Lucinda] falls in love with [him] at the first high note."),
      Line(:takes, "[he] pockets [the ring] while taking a bow."),
    ]
    :g => [
      Line(:takes, "[Marietta] arrives by donkey and snatches up [the elixir]."),
      Line(:loves, "[she] falls in love with [him], against medical advice."),
    ]
    :h => [
      Line(:takes, "[Orlando] steps out of a hedge and lays claim to [the dagger]."),
      Line(:loves, "[he] falls in love with [the other one], to general alarm."),
    ]
    :i => [
      Line(:takes, "[he] makes off with [it] during the ballet."),
      Line(:forgives, "[the other one] forgives [him], at considerable length."),
    ]
  }
}

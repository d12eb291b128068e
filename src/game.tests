// The helpers at the top serve the tests in game/ too. The tests here are of whole performances.
import random
import ./helpers { flat }
import ./model { flawless_orders, model_of }
import ./model_text { checkbox_text, note_text, performed_text, stage_text, text_of, why_text }
import ./stage { Stage }
import ./wording

// Plays the commands, and returns the reply to the last.
fn Game.play(edit self, typed: [Str]) -> Text {
  var rows = List<Text>()
  for line in typed { rows = @respond(line) }
  rows.join("\n")
}

fn Game.say(edit self, line: Str) -> Text { @play([line]) }

// This is the outlook, after a change of the order while there's an aim.
fn Game.last_row(edit self, line: Str) -> Text { @respond(line).last() else panic("no reply") }

fn game_after(typed: [Str]) -> Game {
  var game = Game.new()
  _ = game.play(typed)
  game
}

// The reply to the last of the commands, in a new game.
fn reply(typed: [Str]) -> Text {
  var game = Game.new()
  game.play(typed)
}

// The mark that a reply shows for each request, from the priest's to the mother's, as in "hh h h ".
// A request that it doesn't list gets "-". No row may be out of order, or listed twice.
fn marks(text: Str) -> Text {
  var rows = text.lines().filter(row => row.starts_with("  [")), found = ""
  for name in ["priest", "prompter", "doctor", "conductor", "children", "critic", "mother"] {
    wisher = if name == "mother" { "Tonio's" } else { "The" }
    is_listed = rows.first() is some(row) and row[4..].starts_with("] {wisher} {name} ")
    found.add(if is_listed { rows.remove(0)[3..4] } else { "-" })
  }

  expect rows.is_empty()
  found
}

const punctuation = ascii_set(".,!\"")

test "in a line that has a singer, the other one is the latest singer outside it" {
  expect reply(["g", "h"]) == """
    Page H: The Baron
      H1  Orlando steps out of a hedge and lays claim to the dagger.
      H2  He [Orlando] falls in love with the other one [Marietta], to general
          alarm.

    Performed: G H. In the orchestra: A B C D E F I.
    """
  expect reply(["g h", "stage"]).contains("Orlando loves Marietta")
  expect reply(["g h", "why h2"]).ends_with("""
          - "the other one" is Marietta (in G2), the most recently mentioned singer,
            apart from Orlando (already in this line).
    """)
  expect reply(["f h", "why h2"]).contains("\"the other one\" is Tonio (in F3)")
  expect reply(["f b h d", "why h2"]).contains("\"the other one\" is Lucinda (in B2)")
  expect reply(["f b h d"]).contains("D1  She [Lucinda] spurns him [Orlando]")
}

test "the other one is flagged if only its line's singer has been mentioned" {
  expect reply(["h"]).contains("?? No possible meaning for \"the other one\".")
  expect reply(["h", "why h2"]).ends_with("""
          - "the other one" has no possible meaning. No singer has been mentioned,
            apart from Orlando (already in this line).
    """)
}

test "the other one may be a woman, where there's no other man" {
  expect reply(["f", "a"]).starts_with("""
    Page A: The Blow
      A1  The other man [???], pale with jealousy, seizes the dagger.
            ?? No possible meaning for "the other man". Nobody moves.
      A2  He [Tonio] stabs the other one [Lucinda] with it [the dagger], in C minor.
            !! Tonio protests: "But I don't have the dagger!"
    """)
}

test "in a line with no singer yet, the other one passes over the latest" {
  expect reply(["f g i"])
    .contains("I2  The other one [Marietta] forgives him [Tonio], at considerable length.")
  expect reply(["f g i", "why i2"]).contains("from Tonio (in I1), whom \"other\" passes over.")
}

test "a reference with no meaning puts nobody in its line" {
  expect reply(["g a"]).contains("?? No possible meaning for \"he\" and \"the other one\".")
  expect reply(["g a", "why a2"]).contains("from Marietta (in G2), whom \"other\" passes over.")
}

test "a woman in the line changes nothing for the other man" {
  expect reply(["f b h d", "why d2"]).ends_with("""
          - "the other man" is Tonio (in B2), the most recently mentioned man, apart
            from Orlando (in D1), whom "other" passes over.
    """)
}

fn facts_of(stage: Stage) -> List<Text> {
  facts = stage.holders.map((prop, holder) => "{holder.title} holds {prop.title}")
    + stage.beloved.map((lover, other) => "{lover.title} loves {other.title}")
    + stage.spouses.map((singer, spouse) => "{singer.title} is married to {spouse.title}")
    + stage.dead.map(singer => "{singer.title} is dead")
    + stage.wrongs.map(wrong => {
      verb = if wrong.is_forgiven { "has forgiven" } else { "has not forgiven" }
      "{wrong.victim.title} {verb} {wrong.culprit.title} for {wording.offense(wrong.offense)}"
    })

  facts.sorted()
}

fn expect_agreement(pages: [Page]) {
  model = model_of(pages)
  var game = Game.new()
  printed = game.respond(letters(pages)).join("\n")
  (performance, some(note)) = printed.cut_text("PROGRAM NOTE") else panic("there's no note")

  expect performance == pages.map(page => performed_text(model, page) + "\n").join("")
  expect text_of(game.respond("stage")) == stage_text(model)
  expect text_of(game.respond("note")) == note_text(model, pages)
  expect "PROGRAM NOTE{note}".starts_with(note_text(model, pages))
  expect text_of(game.respond("requests"))
    == model.requests().map(((wish, is_granted)) => checkbox_text(wish, is_granted)).join("")
  expect facts_of(perform(game.place.order).stage) == model.facts.sorted()
  for line in model.lines {
    expect text_of(game.respond("why {line.label}")) == why_text(line)
  }

  // The model reads the same script, so it would repeat a pronoun that was left in a line's prose.
  pronouns = ["he", "him", "his", "she", "her", "it", "its", "other", "[???]"]
  expect not flat(note).words().any(word => pronouns.has(word.trim_chars(punctuation)))
  expect printed.lines().all(row => row.size <= 80)
}

// Starting with F, as a player soon learns to, gets more lines as far as the singers.
test "the transcript, the stage, why, the note and the requests agree with the model" (
  seed: u64,
  starts_well: Bool,
) {
  var rng = random.new(seed), pages = copy Page.all[..]
  rng.shuffle(edit pages)
  if starts_well { pages.sort_by(page => page != :f) }
  expect_agreement(pages)
}

// Random orders are almost never flawless, so these are searched for.
test "forty-one orders are flawless, and the game agrees with the model on each" {
  orders = flawless_orders([])
  expect orders.size == 41
  for pages in orders { expect_agreement(pages) }
}

// This covers a request that's added later, too.
test "a player who finds every flawless order is granted every request" {
  var game = Game.new()
  for pages in flawless_orders([]) { _ = game.play(["again", letters(pages)]) }
  expect Request.all.filter(request => not game.granted.has(request)) == []
}

const readme: [u8] = embed "../README.md"

// Each command there follows a ">", and a reply that starts with "[...]" is shown only from there.
test "the README's first game runs as shown" {
  var game = Game.new()
  turns = readme.utf8_lossy().split_text("\n    > ").map(turn => "{turn}")[1..]
  expect turns.size == 3
  for turn in turns {
    rows = turn.lines()
    end = rows[1..].find_where(row => not row.is_empty() and not row.starts_with("    "))
      else rows.size - 1
    shown = rows[1..][..end].map(row => row.trim_prefix("    ")).join("\n")
    printed = game.say(rows[0])
    match shown.trim_end().strip_prefix("[...]") {
      some(ending) => expect printed.ends_with(ending)
      none => expect printed == shown.trim_end()
    }
  }
}

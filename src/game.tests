// Plays the commands, and returns the reply to the last.
fn reply(typed: [Str]) -> Text {
  var game = Game.new(), rows = List<Text>()
  for line in typed { rows = game.respond(line) }
  rows.join("\n")
}

test "a page is performed as it's handed back, with its meanings, flags and protests" {
  expect reply(["g"]) == """
    Page G: The Apothecary
      G1  Marietta arrives by donkey and snatches up the elixir.
      G2  She [Marietta] falls in love with him [???], against medical advice.
            ?? No possible meaning for "him". Nobody moves.

    Performed: G. In the orchestra: A B C D E F H I.
    """
  expect reply(["f g", "b"]) == """
    Page B: The Pledge
      B1  He [Tonio] falls in love with her [Marietta] in waltz time.
      B2  He [Tonio] kneels in the wet grass and gives it [the elixir] to her
          [Marietta].
            !! Tonio protests: "But I don't have the elixir!"

    Performed: F G B. In the orchestra: A C D E H I.
    """
}

test "a page that was performed is refused" {
  expect reply(["f", "b f"]) == "Page F can only be performed once, so nothing was handed back."
  expect reply(["f", "b f", "b"]) == reply(["f", "b"])
}

test "a page that's taken back leaves no trace" {
  expect reply(["f g", "undo", "b"]) == reply(["f", "b"])
  expect reply(["f g", "again", "b"]) == reply(["b"])
  expect reply(["undo"]) == "No page has been handed back yet."
}

test "only the loose pages are listed" {
  expect reply(["abcdefgh", "pages"]) == """
    Page I: The Pardon
      I1  He makes off with it during the ballet.
      I2  The other one forgives him, at considerable length.
    """
}

test "why says which mention each reference took, and what it passed by" {
  expect reply(["f b h d a", "why"]) == """
      A1  The other man, pale with jealousy, seizes the dagger.
          - "the other man" is Tonio (in D1), the most recently mentioned man, apart
            from Orlando (in D2), whom "other" passes over.
      A2  He stabs the other one with it, in C minor.
          - "he" is Tonio (in A1), the most recently mentioned man.
          - "the other one" is Lucinda (in D2), the most recently mentioned singer,
            apart from Tonio (already in this line) and Orlando (in D2), whom
            "other" passes over.
          - "it" is the dagger (in A1), the most recently mentioned prop.
    """
}

test "why says how a reference came to have no meaning" {
  expect reply(["g f", "why g2"]).contains("\"him\" has no possible meaning. No man has been")
  expect reply(["f a", "why a1"]) == """
      A1  The other man, pale with jealousy, seizes the dagger.
          - "the other man" has no possible meaning. No man has been mentioned,
            apart from Tonio (in F3), whom "other" passes over.
    """
}

test "why can ask about any page or line that has been read" {
  expect reply(["f b", "why f"]) == reply(["f", "why"])
  expect reply(["f", "why F1"]).ends_with("This line has only names.")
  expect reply(["why"]) == "No page has been handed back yet."
  expect reply(["f", "why b1"]) == "Page B hasn't been read, so its pronouns mean nothing yet."
  expect reply(["f", each("why f0", "why f4", "why f-1")]) == "Page F has lines 1 to 3."
  expect reply(["f", each("why é", "why fé", "why z")]).starts_with("That's neither")
}

test "stage shows who holds, loves and has forgiven what" {
  expect reply(["stage"]).ends_with("""
      - Nobody holds the ring, the dagger or the elixir.
    Mentioned, latest first: nothing yet.
    """)
  expect reply(["f b h d a g c i e", "stage"]) == """
      - Lucinda is dead, loves Orlando and holds the ring. Lucinda has not forgiven
        Tonio for the stabbing.
      - Marietta is married to Orlando and loves Orlando. Marietta has forgiven
        Orlando for the theft of the elixir.
      - Orlando is married to Marietta, loves Marietta and holds the elixir. Orlando
        has not forgiven Tonio for the theft of the dagger.
      - Tonio loves Marietta and holds the dagger. Tonio has not forgiven Lucinda
        for the spurning.
    Mentioned, latest first: Marietta, Orlando, the elixir, Tonio, the dagger,
    Lucinda, the ring.
    """
}

test "the program note comes after the last page, and not before" {
  expect reply(["fbhdagci", "note"]).starts_with("The printer is waiting")
  expect not reply(["fbhdagci"]).contains("PROGRAM NOTE")
  expect reply(["fbhdagci", "e"]).contains(reply(["fbhdagcie", "note"]))
}

test "requests are granted by whole performances, and stay granted" {
  expect not reply(["f b e", "requests"]).contains("[x]")
  expect reply(["acdifbegh"])
    .contains("  [x] The priest wants a wedding.\nRequests granted: 1 of 7")
  expect not reply(["acdifbegh", "undo", "h"]).contains("[x]")
  expect reply(["acdifbegh", "again", "requests"]).count("[x]") == 1
  expect reply(["fbhieagcd", "again", "fbehidgca"]).contains("Bravissimo!")
}

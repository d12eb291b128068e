test "why says which mention each reference took, and what it passed by" {
  expect reply(["f b h d a", "why"]) == """
      A1  The other man, pale with jealousy, seizes the dagger.
          - "the other man" is Orlando (in D1), the most recently mentioned man,
            apart from Tonio (in D2), whom "other" passes over.
      A2  He stabs the other one with it, in C minor.
          - "he" is Orlando (in A1), the most recently mentioned man.
          - "the other one" is Tonio (in D2), the most recently mentioned singer,
            apart from Orlando (already in this line).
          - "it" is the dagger (in A1), the most recently mentioned prop.
    """
}

test "why says how a reference came to have no meaning" {
  expect reply(["g f", "why g2"]).contains("\"him\" has no possible meaning. No man has been")
  expect reply(["f a", "why a1"]) == """
      A1  The other man, pale with jealousy, seizes the dagger.
          - "the other man" has no possible meaning. No man has been mentioned,
            apart from Tonio (in F3), whom "other" passes over.
    """
}

test "why can ask about any page or line that has been read" {
  expect reply(["f b", "why f"]) == reply(["f", "why"])
  expect reply(["f", "why F1"]).ends_with("This line has only names.")
  expect reply(["why"]) == "No page has been handed back yet."
  expect reply(["f", "why b1"]) == "Page B hasn't been read, so its pronouns mean nothing yet."
  expect reply(["f", each("why f0", "why f4", "why f-1")]) == "Page F has lines 1 to 3."
  expect reply(["f", each("why é", "why fé", "why z")]).starts_with("That's neither")
}

test "a line's label is one word, which a comma or a space can part from why" {
  expect reply(["f b", "why b 2"])
    == "That's neither a command nor a page from A to I. Type help for the commands."
  expect reply(["f b", each("why,b2", "why b2")]) == """
      B2  He kneels in the wet grass and gives it to her.
          - "he" is Tonio (in B1), the most recently mentioned man.
          - "it" is the ring (in F3), the most recently mentioned prop.
          - "her" is Lucinda (in B1), the most recently mentioned woman.
    """
}

test "stage shows who holds, loves and has forgiven what" {
  expect reply(["stage"]).ends_with("""
      - Nobody holds the ring, the dagger or the elixir.
    Mentioned, latest first: nothing yet.
    """)
  expect reply(["f b h a g c i e d", "stage"]) == """
      - Lucinda is dead, loves Tonio and holds the ring. Lucinda has not forgiven
        Tonio for the stabbing.
      - Marietta is married to Orlando and loves Tonio. Marietta has forgiven
        Orlando for the theft of the elixir.
      - Orlando is married to Marietta, loves Marietta and holds the elixir. Orlando
        has not forgiven Tonio for the theft of the dagger. Orlando has not forgiven
        Marietta for the spurning.
      - Tonio loves Marietta and holds the dagger.
    Mentioned, latest first: Tonio, Marietta, Orlando, the elixir, the dagger,
    Lucinda, the ring.
    """
}

test "the program note comes after the last page, and not before" {
  expect reply(["fbhdagci", "note"]).starts_with("The printer is waiting")
  expect not reply(["fbhdagci"]).contains("PROGRAM NOTE")
  expect reply(["fbhdagci", "e"]).contains(reply(["fbhdagcie", "note"]))
}

test "only the loose pages are listed" {
  expect reply(["abcdefgh", "pages"]) == """
    Page I: The Pardon
      I1  He makes off with it during the ballet.
      I2  The other one forgives him, at considerable length.
    """
}

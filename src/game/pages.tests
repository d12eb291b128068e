test "a page is performed as it's handed back, with its meanings, flags and protests" {
  expect reply(["g"]) == """
    Page G: The Apothecary
      G1  Marietta arrives by donkey and snatches up the elixir.
      G2  She [Marietta] falls in love with him [???], against medical advice.
            ?? No possible meaning for "him". Nobody moves.

    Performed: G. In the orchestra: A B C D E F H I.
    """
  expect reply(["f g", "b"]) == """
    Page B: The Pledge
      B1  He [Tonio] falls in love with her [Marietta] in waltz time.
      B2  He [Tonio] kneels in the wet grass and gives it [the elixir] to her
          [Marietta].
            !! Tonio protests: "But I don't have the elixir!"

    Performed: F G B. In the orchestra: A C D E H I.
    """
}

test "a page that was performed is refused" {
  expect reply(["f", "b f"]) == "Page F can only be performed once, so nothing was handed back."
  expect reply(["f", "b f", "b"]) == reply(["f", "b"])
}

test "a word that's made of pages' letters hands them back" {
  performed = reply(["hi"])
  expect performed == reply(["h i"])
  expect performed.ends_with("\nPerformed: H I. In the orchestra: A B C D E F G.")
  expect reply(["hi", "ache"]) == "Page H can only be performed once, so nothing was handed back."
}

test "a refusal names the earliest letter among the repeats, and not the first that was typed" {
  expect reply(["f b", "f b"]) == "Page B can only be performed once, so nothing was handed back."
}

test "a page that's taken back leaves no trace" {
  expect reply(["f g", "undo", "b"]) == reply(["f", "b"])
  expect reply(["f g", "again", "b"]) == reply(["b"])
  expect reply(["undo"]) == "No page has been handed back yet."
}

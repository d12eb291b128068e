import ./helpers { performed }

fn note(letters: Str) -> Text { write(performed(letters)).join("\n") }

test "a note tells what happened, and apologizes for the rest" {
  expect note("abcdeghif") == """
    PROGRAM NOTE
    Much Ado in a Light Breeze
    A misunderstanding in three acts, from pages A B C D E G H I F

    Act I. Nothing happens, at length.

    Act II. Marietta arrives by donkey and snatches up the elixir.

    Act III. Orlando steps out of a hedge and lays claim to the dagger. Orlando
    falls in love with Marietta, to general alarm. Tonio sings for eleven minutes
    under the wrong balcony. Lucinda falls in love with Tonio at the first high
    note. Tonio pockets the ring while taking a bow.

    As the curtain falls:
      - Lucinda loves Tonio.
      - Marietta loves nobody and holds the elixir.
      - Orlando loves Marietta and holds the dagger.
      - Tonio loves nobody and holds the ring.

    The management regrets these cuts:
      - "Orlando makes off with the dagger during the ballet." Orlando protests: "I
        am already holding the dagger!"
      - "Marietta forgives Orlando, at considerable length." Marietta protests:
        "Forgive Orlando? Whatever for?"
      - A1, A2, B1, B2, C1, C2, D1, D2, E1, E2 and G2, where the narrator made no
        sense.
    """
}

test "the title comes from the ending, and a flawless performance needs no apology" {
  text = note("fbhagcied")
  expect text.contains("The Marriage of Marietta and Orlando, or The Death of Lucinda\nA melodrama")
  expect text.contains("Lucinda dies,\neventually.")
  expect not text.contains("regrets")
}

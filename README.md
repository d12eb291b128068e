# Pages in the Wind

This is a word puzzle for the terminal. A gust has scattered the nine pages of an outdoor opera, and
you hand them back to the narrator in any order. Each he, she and it takes the latest mention that
fits, so a new order makes a new plot. The singers do whatever they hear, and protest when they
can't. After the last page, you get the plot as a program note with all the names filled in.

The audience has seven requests, such as a wedding, and the puzzle is to find orders that grant
them. Of the 362,880 orders, only 41 are flawless, with no protest and no reference left without a
meaning.

## A first game
Build the game and start it:

    stet build
    tmp/main

It prints a welcome, the nine pages and the help, which are left out here. Below, `>` marks what you
type, though the game shows no prompt. Hand back three pages, and ask about the line that goes
wrong:

    > f g b
    Page F: The Serenade
      F1  Tonio sings for eleven minutes under the wrong balcony.
      F2  Lucinda falls in love with him [Tonio] at the first high note.
      F3  He [Tonio] pockets the ring while taking a bow.

    Page G: The Apothecary
      G1  Marietta arrives by donkey and snatches up the elixir.
      G2  She [Marietta] falls in love with him [Tonio], against medical advice.

    Page B: The Pledge
      B1  He [Tonio] falls in love with her [Marietta] in waltz time.
      B2  He [Tonio] kneels in the wet grass and gives it [the elixir] to her
          [Marietta].
            !! Tonio protests: "But I don't have the elixir!"

    Performed: F G B. In the orchestra: A C D E H I.

    > why b2
      B2  He kneels in the wet grass and gives it to her.
          - "he" is Tonio (in B1), the most recently mentioned man.
          - "it" is the elixir (in G1), the most recently mentioned prop.
          - "her" is Marietta (in B1), the most recently mentioned woman.

Without page G in between, Tonio would have given the ring to Lucinda. Now hand back the other six.
They are performed in the same way, which is left out at the `[...]`, and then comes the note:

    > e h a c i d
    [...]
    PROGRAM NOTE
    The Marriage of Marietta and Tonio, or The Death of Marietta
    A melodrama in three acts, from pages F G B E H A C I D

    Act I. Tonio sings for eleven minutes under the wrong balcony. Lucinda falls in
    love with Tonio at the first high note. Tonio pockets the ring while taking a
    bow. Marietta arrives by donkey and snatches up the elixir. Marietta falls in
    love with Tonio, against medical advice. Tonio falls in love with Marietta in
    waltz time.

    Act II. Marietta falls in love with Tonio as the bells begin. For Marietta, this
    is nothing new. Tonio marries Marietta before the rain can start. Orlando steps
    out of a hedge and lays claim to the dagger. Orlando falls in love with
    Marietta, to general alarm. Tonio, pale with jealousy, seizes the dagger.
    Orlando has been robbed of the dagger! Tonio stabs Marietta with the dagger, in
    C minor. Marietta dies, eventually.

    Act III. Orlando, looking on, falls in love with Marietta. For Orlando, this is
    nothing new. Orlando makes off with the dagger during the ballet. Tonio has been
    robbed of the dagger!

    As the curtain falls:
      - Lucinda loves Tonio.
      - Marietta is dead, is married to Tonio, loves Tonio and holds the elixir.
        Marietta has not forgiven Tonio for the stabbing.
      - Orlando loves Marietta and holds the dagger. Orlando has not forgiven Tonio
        for the theft of the dagger.
      - Tonio is married to Marietta, loves Marietta and holds the ring. Tonio has
        not forgiven Orlando for the theft of the dagger.

    The management regrets these cuts:
      - "Tonio kneels in the wet grass and gives the elixir to Marietta." Tonio
        protests: "But I don't have the elixir!"
      - "Marietta doses Tonio with the dagger, ignoring the label." Marietta
        protests: "I am dead! Has nobody been listening?"
      - "Marietta forgives Orlando, at considerable length." Marietta protests: "I
        am dead! Has nobody been listening?"
      - "Marietta spurns Orlando with a single trill." Marietta protests: "I am
        dead! Has nobody been listening?"
      - "Marietta falls in love with Tonio out of spite." Marietta protests: "I am
        dead! Has nobody been listening?"

      [x] The priest wants a wedding.
      [x] The prompter wants every reference to have a meaning.
    Requests granted: 2 of 7. Type requests to see them all.

    Every page has been performed. Type again for a new order.

## How to play
| Type | To |
|-|-|
| `f`, or `f b h` | hand pages back, and hear them performed |
| `pages` | look at the pages that are still in the orchestra |
| `why`, `why b`, `why b2` | ask what the references meant on the last page, a page or a line |
| `stage` | see who holds, loves and has forgiven what, and who was mentioned last |
| `note` | read the program note again |
| `requests` | see which endings the audience is hoping for, and which you have granted |
| `aim` | see each request's outlook |
| `aim critic`, `aim off` | aim at a request and follow its outlook as you play, or stop |
| `hint` | ask which page leaves your aim the most ways |
| `rewind` | take back just enough pages to have a way to your aim again |
| `undo`, `again` | take back the last page, or all of them |
| `bookmark`, `back` | keep your place, or return to it |
| `help`, `quit` | see the commands, or end the game |

Nothing is saved when the program ends. [NOTES.md](NOTES.md) has the finer rules, such as what the
singers refuse to do.

### What a reference means
A pronoun takes the most recently mentioned man, woman or prop that isn't already in its line. A
reference with no possible meaning is flagged with `??`, and its line is not acted on. Only the
numbered lines count as mentions, and not the protests and remarks below them.

Where a line already has a singer, "the other one" takes the most recently mentioned singer, man or
woman, who isn't in the line. Where it has none yet, it passes over the latest singer, and takes the
one before. "The other man" does the same, counting men alone. A singer or a prop is already in a
line if named anywhere in it, or meant by an earlier reference in it.

### Aiming at a request
You can aim at the priest, prompter, doctor, conductor, children, critic or mother. A *way* is a
complete order that begins with the pages handed back so far, and would grant the request. The
request's *outlook* takes one of these three forms:

    Critic: 2 ways.
    Critic: granted by this order.
    Critic: no way since page B. Take back 2 pages.

If you have no aim, `hint` aims at the first request that isn't granted. Once it has named a page,
the performance is *helped* until you type `again`, whether or not you follow the hint. The requests
that a helped performance newly grants are marked `[h]`. They count as granted, and become `[x]`
when you grant them without help.

### Keeping your place
`bookmark` keeps the pages performed so far and your aim, and replaces any earlier bookmark. `back`
returns to them as often as you like, even after `undo`, `rewind` or `again`. Requests that you
granted in between stay granted.

`back` doesn't undo a hint. The performance is helped if it was when you typed `bookmark`, or if it
is when you type `back`. Then `back` warns you, and says how to shed the help. It prints the first
of these lines if the bookmark was kept while you were helped, and otherwise the second:

    A hint helped you to this bookmark. Type again to start afresh without help.
    Your hint still counts as help. To go on without it, type again and then back.

After `again`, you are unhelped even if you retype the hinted pages, or go `back` to a bookmark that
was kept without help. So a player who is set on it can turn hints into an `[x]`.

## What's proved
`stet prove` proves these rules for every order and every command, once the command has been read.

- No page is performed twice, and the pages are performed in the order that you handed them back. A
  later page never changes what an earlier one meant or did.
- Each reference takes the meaning that the rules above give it, and a line is flagged just when one
  of its references has no possible meaning.
- The singers protest just when a deed is impossible, and their complaint is true. A flagged or
  protested line leaves the stage as it was. Any other has the effect that NOTES.md gives it, and no
  other effect.
- `why` gives the meaning that was performed, the line that it came from and anybody who was
  skipped. The acts that `note` prints tell each line that was done, once and in order, with every
  name filled in.
- A count of ways is exactly the number of orders that would grant the request. `hint` picks the
  page that leaves the most, and `rewind` takes back the fewest pages that leave a way. So rewinding
  and then following each hint grants your aim.
- Only handing back the last page grants a request, and nothing takes one away. A request becomes
  `[x]` just when an unhelped performance grants it.
- Each command changes the pages, the aim, the help and the bookmark only as this page and NOTES.md
  say. In particular, `back` returns to the bookmarked pages and aim, whatever came in between. It
  then warns you just when you're helped, and following its advice ends the help.

## What's only tested
The proofs don't cover reading your commands or the script, or the state of a new game. They don't
show that the game never crashes, hangs or takes over two seconds to answer. They take on trust what
each request asks for, and that each can be granted. `stet test --scripts` tests all of that.

Most of the printing is only tested too. That includes the transcript, the note that follows the
last page, any note's title and last curtain, and the wording of names, protests and remarks. It
also includes which protest is made when several are true, which warning `back` picks, how marks and
hints are shown, and that the outlook you see is the one for your own aim and order.

The main tests compare the game's replies, word for word, with those of a separate, plain model of
the rules, on random orders, every flawless order and random sessions of commands. A script plays
all 362,880 orders, and checks that each ends in a note whose plot has no pronouns. Another,
slow/every_outlook.sh, is run by hand, and checks the outlook and the hint at every position that
has a way.

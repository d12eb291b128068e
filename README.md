# Pages in the Wind

Reorder the windblown pages of an outdoor opera, and every he, she and it attaches to someone new.

You hand nine pages back to the narrator, in any order. The singers do whatever they hear, and
protest when they can't. After the last page you get the plot as a program note, with all the names
filled in. The audience has seven requests to aim for. Of the 362,880 orders, 41 are flawless.

## Playing

    stet build
    tmp/main

| Type | To |
|-|-|
| `f`, or `f b h` | hand pages back, and hear them performed |
| `pages` | look at the pages that are still in the orchestra |
| `why`, `why b`, `why b2` | ask what the references meant on the last page, a page or a line |
| `stage` | see who holds, loves and has forgiven what, and who was mentioned last |
| `note` | read the program note again |
| `requests` | see which endings the audience is hoping for |
| `aim` | see each request's outlook |
| `aim critic`, `aim off` | aim at a request and follow its outlook as you play, or stop |
| `hint` | ask which page leaves your aim the most ways |
| `rewind` | take back just enough pages to have a way to your aim again |
| `undo`, `again` | take back the last page, or all of them |
| `bookmark`, `back` | keep your place, or return to it |
| `help`, `quit` | |

After `f`, page B has Tonio give the ring to Lucinda. But type `f g b`, and it goes like this:

    Page B: The Pledge
      B1  He [Tonio] falls in love with her [Marietta] in waltz time.
      B2  He [Tonio] kneels in the wet grass and gives it [the elixir] to her
          [Marietta].
            !! Tonio protests: "But I don't have the elixir!"

A pronoun takes the most recently mentioned man, woman or prop that isn't already in its line. A
reference with no possible meaning is flagged with `??`, and its line is not acted on. Only the
numbered lines count as mentions, and not the protests and remarks below them.

Where a line already has a singer, "the other one" takes the most recently mentioned singer who
isn't in the line. Where it has none yet, it passes over the latest singer, and takes the one
before. "The other man" does the same, counting men alone. A singer is already in a line if named
anywhere in it, or meant by an earlier reference in it.

### Aiming at a request
You can aim at the priest, prompter, doctor, conductor, children, critic or mother. A *way* is a
complete order that begins with the pages handed back so far, and would grant the request. Its
*outlook* is one of these:

    Critic: 2 ways.
    Critic: granted by this order.
    Critic: no way since page B. Take back 2 pages.

If you have no aim, `hint` aims at the first request that isn't granted. Once it has named a page,
the performance is *helped* until you type `again`, whether or not you follow the hint. The requests
that a helped performance newly grants are marked `[h]`. They count as granted, and become `[x]`
when you grant them without help. If you keep a bookmark while helped, going `back` to it makes you
helped again.

### Keeping your place
`bookmark` keeps the pages performed so far and your aim, in place of any earlier bookmark. `back`
returns to them as often as you like, even after `undo`, `rewind` or `again`. Requests that you
granted in between stay granted. Nothing is saved when the program ends.

`back` doesn't undo a hint. The performance is helped if it was when you typed `bookmark`, or if it
is when you type `back`. Then `back` warns you, and says how to shed the help. It prints the first
of these lines if the bookmark was kept while you were helped, and otherwise the second:

    A hint helped you to this bookmark. Type again to start afresh without help.
    Your hint still counts as help. To go on without it, type again and then back.

`again` and then `back` to an unhelped bookmark is unhelped, just as `again` and retyping the pages
is. So a player who is set on it can turn hints into an `[x]`.

## What's proved
The proofs cover what the game works out once it has read a command. They don't cover reading the
command or the script, or most of the printing, and they don't show that the game never crashes or
hangs. Those are [only tested](#whats-only-tested).

**The pages**
- No page is in the order twice, and the order is complete just when it has all nine. The pages are
  performed in that order, line by line.
- Pages that you type together are all taken, unless one would be a repeat, and then none is.
- `undo` takes back just the last page, and `again` all of them. The only other commands that change
  the order are `rewind` and `back`.
- Handing back more pages never changes what the earlier ones meant or did.

**The references**
- Every name that the narrator reads is a mention, and so is every reference that has a meaning.
  Nothing else is.
- A pronoun takes the latest mention that fits. Nobody fits who is already in its line.
- "The other one" does the same if its line has a singer, and "the other man" if it has a man.
  Otherwise they pass over the latest who fits, and take the one before.
- A line is flagged just when one of its references has no possible meaning: nobody who fits has
  been mentioned, or only the one whom "other" passes over. So "the other one" always has a meaning
  if its line has a singer, and a singer outside the line has been mentioned.

**The stage**
- At first, every prop is on the grass, and nobody has loved, wronged, married or died.
- The singers act out each line in turn, with the people and the prop that it meant. Nothing else
  changes the stage, and a flagged or protested line changes nothing.
- The singers protest just when NOTES.md makes a deed impossible. A protest is true of the singer
  who makes it, and is a reason that the deed can't be done.
- A deed that's done has the effect that NOTES.md gives it, and leaves every other prop, love,
  marriage, life and wrong alone. It gets a remark just when one is due, and the remark is true.
- The dead change nothing. Nobody dies unless stabbed by the dagger's holder. A prop moves only when
  it's taken, or given by its holder. No wrong is forgotten, and only its victim can forgive it.
  Marriage goes both ways, begins only between two who are alive and in love, and never ends.

**What the player is told**
- `why` explains just the page or line that was asked about, if it has been performed, with a reason
  for each reference. The reason names the meaning that was performed and the line that it came
  from, or says that there was none.
- The reason also names anybody more recent who was skipped, either because "other" passed over them
  or because they were already in the line. It names nobody else.
- The three acts that `note` gives tell each line that was done, once and in order, with its remark
  and with every name filled in. The note's list of cuts has just the protested lines, each with its
  protest, and then the numbers of the flagged ones.

**Requests and marks**
- Only handing back the last page grants a request, and nothing takes one away.
- A request becomes `[x]` just when an unhelped performance grants it, and then stays so.
- A performance becomes helped just when `hint` names a page, or `back` returns to a bookmark that
  was kept while helped. Only `again` clears that. So an `[x]` doesn't show that you never saw a
  hint for that order.

**Aims and hints**
- A request's count of ways is the number of complete orders that begin with the pages so far and
  would grant it if you played them.
- An outlook is worked out rightly for any request and order. It's that count, or that the complete
  order grants the request. With no way left, it's the page that lost the last one, and the fewest
  pages to take back. That you're shown the outlook for your own aim and order is only tested.
- With an aim, `rewind` takes back the fewest pages that leave a way. With no aim, it takes back
  none.
- `hint` picks a page just when the aim has a way and a page is left. That page leaves the most
  ways, which is at least one, and is the earliest letter in a tie. So rewinding and then following
  each hint ends in an order that grants the aim.
- Only `aim` with a name or `off`, `hint` with no aim, and `back` change the aim.

**The bookmark**
- After `back`, the pages, their order and the aim are as they were at the last `bookmark`, whatever
  came in between.
- Neither command grants a request, takes one away or changes its mark.
- `bookmark` doesn't change the order, the aim or whether the performance is helped. Nor does `back`
  with no bookmark.
- When `back` finds a bookmark, its reply has one of the two warnings just when it leaves you
  helped. If you then do as the warning says, you're no longer helped.

## What's only tested
- Reading the commands and the script, and that the game never crashes or hangs.
- That a new game starts with no page performed, no request granted, no aim and no bookmark, and
  isn't helped.
- What each request asks for, such as that the critic's needs Tonio dead, and that each can be
  granted. The proofs about requests, ways and hints all rely on the game's own test of a request.
- In `why` and the note: the names of the cast, the line numbers, the words of each protest and
  remark, and how lists are joined and long lines wrapped.
- What's printed as pages are handed back, including the flags, the protests and the note that
  follows the last page.
- The note's title, genre and last curtain, and what `stage`, `pages` and `requests` print.
- Which protest is made when several are true.
- What's printed for an outlook, a hint, `rewind`, `bookmark` and `back`, including the numbers and
  page letters, and which replies end with the outlook. That `back` warns of help is proved, but not
  which of the two warnings it picks, or where in the reply it comes.
- How a mark is shown and announced.
- That the help's paragraph on hints names each command that changes whether you're helped.
- That the slowest answers take under two seconds.

A plain model of the rules works out the text that the game should print, and the two are compared
exactly:
- on random orders and all of the flawless ones, for the transcript, `why`, `stage`, the note and
  the requests
- on made-up lines and operas, which reach protests and endings that the script can't
- on drawn sessions that mix pages, refused batches, `undo`, `again`, aims, hints, `rewind`,
  `bookmark`, `back` and questions, after each command. Their aims are the four requests that need a
  flawless night
- on the count of ways for all seven requests, with up to four pages left

The model reads the same script as the game, so another test checks that each line's prose tells the
deed that the singers act on.

Every one of the 362,880 orders is played through the built program, and has to end in a note whose
plot has no pronouns.

slow/every_outlook.sh, which is run by hand, counts the ways from those same performances. It checks
the outlook and the hint for every request at every position that has a way, and the outlook after
each page that loses the last one.

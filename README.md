# Pages in the Wind

Reorder the windblown pages of an outdoor opera, and every he, she and it attaches to someone new.

You hand nine pages back to the narrator, in any order. The singers do whatever they hear, and
protest when they can't. After the last page you get the plot as a program note, with all the names
filled in. The audience has seven requests to aim for. Of the 362,880 orders, 41 are flawless.

## Playing

    stet build
    tmp/main

| Type | To |
|-|-|
| `f`, or `f b h` | hand pages back, and hear them performed |
| `pages` | look at the pages that are still in the orchestra |
| `why`, `why b`, `why b2` | ask what the references meant on the last page, a page or a line |
| `stage` | see who holds, loves and has forgiven what, and who was mentioned last |
| `note` | read the program note again |
| `requests` | see which endings the audience is hoping for |
| `undo`, `again` | take back the last page, or all of them |
| `help`, `quit` | |

After `f`, page B has Tonio give the ring to Lucinda. But type `f g b`, and it goes like this:

    Page B: The Pledge
      B1  He [Tonio] falls in love with her [Marietta] in waltz time.
      B2  He [Tonio] kneels in the wet grass and gives it [the elixir] to her
          [Marietta].
            !! Tonio protests: "But I don't have the elixir!"

A pronoun takes the most recently mentioned man, woman or prop that isn't already in its line. A
reference with no possible meaning is flagged with `??`, and its line is not acted on.

Where a line already has a singer, "the other one" takes the most recently mentioned singer who
isn't in the line. Where it has none yet, it passes over the latest singer, and takes the one
before. "The other man" does the same, counting men alone. A singer is already in a line if named
anywhere in it, or meant by an earlier reference in it.

## What's proved
- No page is in the running order twice, and the order counts as complete just when each page is in
  it once. A performance has one scene for each page, in that order.
- Given what has been mentioned and who is already in the line, a pronoun takes the latest mention
  that fits. So does "the other one" if the line has a singer, and "the other man" if it has a man.
  Otherwise they pass over that mention, and take the latest that fits and is somebody else. They
  have no meaning only if there's no such mention.
- In a line of any wording, "the other one" always has a meaning if the line already has a singer,
  and the list of mentions has a singer outside the line.
- A line is flagged just when one of its phrases was given no meaning. A line that's flagged or
  protested leaves the stage as it was.
- The singers protest at just those deeds that the rules of the stage call impossible. The dead
  change nothing. Nobody dies unless stabbed by the dagger's holder. A prop moves only when it's
  taken, or given by its holder. Marriage goes both ways, and begins only between two who are alive
  and in love with each other.

## What's only tested
- Keeping the list of mentions, passing it and those in the line to the proved rule, and turning
  each line into a deed and the singer who does it.
- The rest of what each deed does, such as who comes to love or forgive whom.
- All that's printed: the performance, the answers to `why`, the state of the stage and the note.
- The commands and the requests, and that each request can be granted.

Random orders, and all of the flawless ones, are compared with a plain model of the rules. That
includes each reason that `why` gives, which is also compared on made-up lines. Every one of the
362,880 orders is played through the built program, and has to end in a note whose plot has no
pronouns.

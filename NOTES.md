# Notes

## Open questions about the spec
None.

## Rules that must always hold
1. Each page is performed exactly once, in the order that I handed it back.
2. A pronoun takes the most recently mentioned candidate that fits.
3. A reference is flagged when it has no possible meaning, and only then. Nobody guesses for it. So
   "the other one" is never flagged when its line already has a singer and a singer outside that
   line has been mentioned.
4. Nothing impossible happens on stage. A singer protests, and everything stays as it was.
5. When I ask what a reference meant, I'm told the meaning that was performed, and the true reason.
6. The program note tells the plot that was performed, with every name filled in.
7. Every request can be granted. From any position, if I aim at it, rewind when there's no way and
   then follow each hint, the finished performance grants it.
8. The outlook is true. It counts exactly the orders that would really grant the request.
9. Only a complete performance grants a request, and nothing takes one away. So looking ahead,
   `bookmark` and `back` grant nothing.
10. A request is marked `[x]` only if an unhelped performance granted it.
11. After `back`, the pages performed, their order and the aim are those that I bookmarked, whatever
    I did in between.
12. When `back` finds a bookmark, it tells me that I'm helped exactly when I am. If I follow its
    advice, I'm no longer helped.

## Other rules
These are the rules that neither SPEC.md nor README.md gives.

### References
- What "fits" is grammar alone. A pronoun doesn't look ahead for a meaning that would make its line
  possible, and the dead remain candidates.
- Mentions count word by word, so a pronoun can take one from earlier on its own page. A resolved
  pronoun is a mention, even in a line that's flagged or protested.
- A reference with no meaning puts nobody in its line.
- `why` says that somebody was passed over only when they were. Somebody more recent who already had
  a part is said to be "already in this line".

### The stage
- The dead can only sing. They keep what they hold and whom they love. They can be loved, robbed,
  dosed and forgiven, but not given anything, spurned, stabbed or married.
- Every prop starts on the grass. Taking one from its holder is theft, and nobody can take what they
  already hold, or give or use what they don't.
- Each singer loves one other at most, and a new love replaces the old.
- Only a suitor can be spurned. The suitor goes on loving, and any love in return ends.
- Only the dagger stabs, and it always kills. Only the elixir can be swallowed. It revives the dead,
  makes the living love whoever gave the dose, and never runs out.
- Theft, spurning and stabbing are wrongs. Forgiving someone covers all that they have done to you
  so far, and is impossible if there's nothing left to forgive.
- A wedding needs two who are alive, unmarried and in love with each other. Nothing ends a marriage.
- An impossible line gets one protest. The first of these that applies is made: the one who acts is
  dead, the prop is the wrong one, it isn't held, the other singer is dead, and then the rest. At a
  wedding, the one who acts objects first, and being married comes before not being in love.
- A remark follows a theft, a death, a dose, a pardon, and a love that's declared again, replaced by
  a declaration or ended by spurning.
- The note's three acts tell only what happened. Protested and flagged lines are listed after them.

### Commands
- Pages may be typed in either case, with spaces, commas or nothing between them, so a word such as
  `hi` hands pages back. An empty line or `?` shows the help, and the end of the input quits.
- If a batch of pages has one that was already handed back, or has one twice, none of it is taken.
  The refusal names the earliest letter among the repeats.
- When a page is taken back, the performance is worked out afresh, as if that page had never been
  handed back.
- No answer takes over two seconds. Nothing looks ahead until the player aims or asks for a hint.

### Aims, hints and the bookmark
- An order that grants a request is a way for it, even if the request was granted earlier.
- The aim lasts through `undo`, `again` and being granted, and so does one that `hint` chose.
  Anything after `aim` but one name or `off` is refused with the seven names, and leaves the aim.
- While there's an aim, its outlook is the last line after a batch that's taken, an `undo` that
  takes a page back, `again`, and a `back` that finds a bookmark. A refused batch gets none.
- `hint` names the earliest letter in a tie. If there's no way, or no page left, it prints the
  outlook, which doesn't count as help. With no aim and every request granted, it just says so.
- `rewind` names the pages in the order that they were performed. With no aim, or with a way left,
  it changes nothing, and only says why.
- A request is announced again when its `[h]` becomes `[x]`. An `[x]` never changes.
- `bookmark` names the pages that have been performed, and changes nothing else. Neither it nor
  `back` takes any more words.
- `back` prints that it's back, any warning of help, the progress line and any outlook, even if I'm
  there already. It prints no page and no program note. With no bookmark, it says only that, even if
  I'm helped, and changes nothing.

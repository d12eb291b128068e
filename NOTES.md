# Notes

## Open questions about the spec
None.

## Rules that must always hold
1. Each page is performed exactly once, in the order that I handed it back.
2. A pronoun takes the most recently mentioned candidate that fits.
3. A reference is flagged when it has no possible meaning, and only then. Nobody guesses for it.
4. Nothing impossible happens on stage. A singer protests, and everything stays as it was.
5. When I ask what a reference meant, I'm told the meaning that was performed, and the true reason.
6. The program note tells the plot that was performed, with every name filled in.
7. "The other one" is never flagged when its line already has a singer and a singer outside that
   line has been mentioned.
8. Every request can be granted.
9. The outlook is true. It counts exactly the orders that would really grant the request, and
   looking ahead grants nothing.
10. From any position, with an aim, if I rewind when there's no way and then follow each hint, the
    finished performance grants that request.
11. A request is marked `[x]` only if an unhelped performance granted it.
12. After `back`, the pages performed, their order and the aim are those that I bookmarked, whatever
    I did in between.
13. `bookmark` and `back` never grant a request, and never take one away.
14. When `back` finds a bookmark, it tells me that I'm helped exactly when I am.
15. The advice that `back` gives is true: if I follow it, I'm no longer helped.

## Other rules
- What "fits" is grammar alone: "he" fits a man, "she" a woman and "it" a prop, and nobody plays two
  parts in one line. A pronoun doesn't look ahead for a meaning that would make its line possible.
- A pronoun that follows a name on its own page may mean the same in every order. Five do.
- When a page is taken back, the performance is worked out afresh, as if that page had never been
  handed back.
- A reference with no meaning puts nobody in its line.
- `why` says that somebody was passed over only when they were. Somebody more recent who already had
  a part is said to be "already in this line".
- Mentions count word by word, so a pronoun can take one from earlier on its own page. A resolved
  pronoun is a mention, even in a line that's flagged or protested. The singers' protests and the
  remarks on what follows from a line aren't mentions.
- "The other one" is always a singer, of either sex. The dead remain candidates.
- The dead can only sing. They keep what they hold and whom they love. They can be loved, robbed,
  dosed and forgiven, but not given anything, spurned, stabbed or married.
- Every prop starts on the grass. Taking one from its holder is theft, and nobody can take what they
  already hold, or give or use what they don't.
- Each singer loves one other at most, and a new love replaces the old.
- Only a suitor can be spurned. The suitor goes on loving, and any love in return ends.
- Only the dagger stabs, and it always kills. Only the elixir can be swallowed. It revives the dead,
  makes the living love whoever gave the dose, and never runs out.
- Theft, spurning and stabbing are wrongs. Forgiving someone covers all that they have done to you
  so far, and is impossible if there's nothing left to forgive.
- A wedding needs two who are alive, unmarried and in love with each other. Nothing ends a marriage.
- An impossible line gets one protest. The first of these that applies is made: the one who acts is
  dead, the prop is the wrong one, it isn't held, the other singer is dead, and then the rest. At a
  wedding, the one who acts objects first, and being married comes before not being in love.
- No order brings up "I am married already!" or "Stab someone? With...?", and none has to.
- A remark follows a theft, a death, a dose, a pardon, and a love that's declared again, replaced by
  a declaration or ended by spurning.
- The note's three acts tell only what happened. Protested and flagged lines are listed after them.
- If a batch of pages has one that was already handed back, or has one twice, none of it is taken.
- Pages may be typed in either case, with spaces, commas or nothing between them, so a word such as
  `hi` hands pages back. An empty line shows the help, and the end of the input quits.
- Only a complete performance grants a request, which then stays granted until the program ends.
  Nothing is saved.
- An order that grants a request is a way for it, even if the request was granted earlier.
- The aim lasts through `undo`, `again` and being granted, and so does one that `hint` chose.
  Anything after `aim` but one name or `off` is refused with the seven names, and leaves the aim.
- While there's an aim, its outlook is the last line after a batch that's taken, an `undo` that
  takes a page back, `again`, and a `back` that finds a bookmark. A refused batch gets none.
- `hint` names the earliest letter in a tie. If there's no way, or no page left, it prints the
  outlook, which doesn't count as help. With no aim and every request granted, it just says so.
- `rewind` names the pages in the order that they were performed. With no aim, or with a way left,
  it changes nothing, and only says why.
- A performance is helped if `hint` has named a page since the last `again`, or since the start,
  whether or not the hint was followed. `undo`, `rewind`, `back` and a change of aim don't clear
  that. Going `back` to a bookmark that was kept in a helped performance makes it helped once more,
  even after `again`.
- Every request that a helped performance newly grants is marked `[h]`, and counts as granted. When
  an unhelped one later grants it, it becomes `[x]` and is announced again. An `[x]` never changes.
- There is one bookmark, which only the next `bookmark` replaces. `bookmark` names the pages that
  have been performed, and changes nothing else. Neither it nor `back` takes any more words.
- `back` prints that it's back, any warning of help, the progress line and any outlook, even if I'm
  there already. It prints no page and no program note. With no bookmark, it says only that, even if
  I'm helped, and changes nothing.
- No answer takes over two seconds. Nothing looks ahead until the player aims or asks for a hint.

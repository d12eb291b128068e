# Notes

## Open questions about the spec
1. Should every pronoun be able to change its meaning? The spec says that "every he, she and it
   attaches to someone new". Five of the script's 32 references never do, because they follow a name
   on their own page: "him" in F2, "he" in F3 and H2, "she" in G2 and "it" in A2. Freeing them would
   mean rewriting those pages, and would change which orders are flawless.
2. Should a remark count as a mention? It doesn't now. After `f b h a`, the player reads "Orlando
   has been robbed of the dagger!", and the next word, "He", is Tonio. If remarks counted, it would
   be Orlando, and a pronoun would depend on what happened on stage as well as on the pages.
3. Should a word that's spelled with A to I hand pages back? It does now, so that `fbh` works, but
   then `hi` performs H and I, and takes two `undo`s to take back. The alternative is to require
   spaces or commas between pages.

## Rules that must always hold
1. Each page is performed exactly once, in the order that I handed it back.
2. A pronoun takes the most recently mentioned candidate that fits.
3. A reference is flagged when it has no possible meaning, and only then. Nobody guesses for it.
4. Nothing impossible happens on stage. A singer protests, and everything stays as it was.
5. When I ask what a reference meant, I'm told the meaning that was performed, and the true reason.
6. The program note tells the plot that was performed, with every name filled in.
7. "The other one" is never flagged when its line already has a singer and a singer outside that
   line has been mentioned.
8. Every request can be granted.

## Other rules
- What "fits" is grammar alone: "he" fits a man, "she" a woman and "it" a prop, and nobody plays two
  parts in one line. A pronoun doesn't look ahead for a meaning that would make its line possible.
- When a page is taken back, the performance is worked out afresh, as if that page had never been
  handed back.
- A reference with no meaning puts nobody in its line.
- `why` says that somebody was passed over only when they were. Somebody more recent who already had
  a part is said to be "already in this line".
- Mentions count word by word, so a pronoun can take one from earlier on its own page. A resolved
  pronoun is a mention, even in a line that's flagged or protested. The singers' protests and the
  remarks on what follows from a line aren't mentions.
- "The other one" is always a singer, of either sex. The dead remain candidates.
- The dead can only sing. They keep what they hold and whom they love. They can be loved, robbed,
  dosed and forgiven, but not given anything, spurned, stabbed or married.
- Every prop starts on the grass. Taking one from its holder is theft, and nobody can take what they
  already hold, or give or use what they don't.
- Each singer loves one other at most, and a new love replaces the old.
- Only a suitor can be spurned. The suitor goes on loving, and any love in return ends.
- Only the dagger stabs, and it always kills. Only the elixir can be swallowed. It revives the dead,
  makes the living love whoever gave the dose, and never runs out.
- Theft, spurning and stabbing are wrongs. Forgiving someone covers all that they have done to you
  so far, and is impossible if there's nothing left to forgive.
- A wedding needs two who are alive, unmarried and in love with each other. Nothing ends a marriage.
- An impossible line gets one protest. The first of these that applies is made: the one who acts is
  dead, the prop is the wrong one, it isn't held, the other singer is dead, and then the rest. At a
  wedding, the one who acts objects first, and being married comes before not being in love.
- A remark follows a theft, a death, a dose, a pardon, and a love that's declared again, replaced by
  a declaration or ended by spurning.
- The note's three acts tell only what happened. Protested and flagged lines are listed after them.
- If a batch of pages has one that was already handed back, or has one twice, none of it is taken.
- Pages may be typed in either case, with spaces, commas or nothing between them. An empty line
  shows the help, and the end of the input quits.
- Only a complete performance grants a request, which then stays granted until the program ends.
  Nothing is saved.

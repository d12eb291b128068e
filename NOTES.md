# Notes

## Open questions about the spec
- **What does "fits" mean?** Here it's grammar alone: "he" fits a man, "she" a woman and "it" a
  prop, and nobody plays two parts in one line. A pronoun doesn't look ahead for a meaning that
  would make its line possible, since the singers would then have nothing to protest at.
- **What is "the other one"?** Here it passes over the latest singer that fits, and takes the one
  before.
- **Can a page be taken back, if each is performed exactly once?** Here it can. The performance is
  then worked out afresh, as if that page had never been handed back.

## Rules that must always hold
1. Each page is performed exactly once, in the order that I handed it back.
2. A pronoun takes the most recently mentioned candidate that fits.
3. A reference is flagged when it has no possible meaning, and only then. Nobody guesses for it.
4. Nothing impossible happens on stage. A singer protests, and everything stays as it was.
5. When I ask what a pronoun meant, I'm told the meaning that was performed.
6. The program note tells the plot that was performed, with every name filled in.

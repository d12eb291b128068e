# Reviews

## 2027-01-07, after the bookmark (66f9910)
No bug found.

### For the owner to decide
The owner has since settled all three. Who is helped stays as it was, and so does the limit in 2.
`back` now warns of help, and the game's `help` says that a bookmark remembers it.

README.md or NOTES.md allowed each of these. A `;` here stands for a new line.

1. **`back` doesn't forget a hint, though the ticket says that play goes on "as if I had typed
   nothing in between".** `fhi; bookmark; bgceda` earns four `[x]`.
   `fhi; bookmark; again; aim doctor; hint; back; bgceda` earns four `[h]`, though the hint was for
   another request, in another performance. Neither `back` nor any other command shows that the
   performance is helped until its last page. This was the open question in NOTES.md.
2. **That doesn't stop hints from earning an `[x]`.** After `aim critic; bookmark`, type
   `hint; again; back`, the hinted page and `bookmark`, nine times. Hints name every page, and the
   critic's request is `[x]`. So the rule in 1 costs a cheat just one more word for each page.
   Decide the two together.
3. **`again` doesn't always end the help, though the game's `help` says that it does.**
   `aim critic; hint; f; bookmark; again; back; hibgceda` earns `[h]`. README.md explains why, but
   the game doesn't.

### What was tried
- All 362,880 orders, against a separate model of the rules. Every meaning and flag agreed, as did
  which lines were protested.
- 181,000 random commands in 905 games, mixing pages, `undo`, `again`, all seven aims, `hint`,
  `rewind`, `bookmark` and `back`. Every position, outlook, hint and mark agreed with that model.
- `back` with no bookmark, to the start, to a finished order, after `again`, and 20,000 times over.
- Odd line numbers for `why`, extra words, commas, tabs, CRLF, bytes that aren't text, a 20 MB line,
  closed input, a full disk, and the game piped into itself. Nothing crashed on what was typed.
- The slowest `aim`, `hint`, `rewind` and `back`. Each took under 0.6 s, even on one core.

## 2027-01-07, a second look (6b0bed7)
No bug found, and nothing new for the owner to decide. The three points above were still open. That
review checked what the game works out, so this one checked what it prints and how it runs.

### What was tried
- Every order of two or more pages, finished or not (986,400), against a separate model, word for
  word. That covered the transcript, flags, remarks, which protest is made, `why`, `stage`, and the
  note's title, genre, acts, curtain and cuts. No row was over 80 columns.
- Reading each kind of protest, flag, remark, title and reason that those orders print, and the
  longest accounts of a singer. None was false or misleading.
- 500 games that wander off and go `back`, against the same pages played straight through. What
  followed was the same, apart from the requests that were announced.
- 6,000 random commands without `bookmark` or `back`, against the build from before them (cfe5a3b).
  Only the help's new row differed.
- A terminal: Ctrl-D on an empty line and in mid-line, Ctrl-C during `aim`, Ctrl-Z with `bg` and
  `fg`, a resize, an arrow key and several lines pasted at once.
- Output through a pipe, non-blocking pipes, a slow reader, a command that arrives in two pieces, a
  byte-order mark, no last newline, a folder as input, and unknown arguments.
- `aim` from 154 positions on one core, including a finished order for every pair of opening pages.
  The slowest took 0.44 s. Eight games that asked at once took 1.2 s in all.
- One game of 130,000 commands. Memory stayed near 2 MB, and the game used no processor while idle.

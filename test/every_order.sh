#!/bin/sh
# Plays all 362,880 orders through the built program, $PROGRAM. Each has to end in a program note
# whose plot has no pronouns, and 41 have to be flawless.
set -eu

awk '
  function permute(done, rest,   at) {
    if (rest == "") { print done; print "again"; return }
    for (at = 1; at <= length(rest); at++)
      permute(done substr(rest, at, 1), substr(rest, 1, at - 1) substr(rest, at + 1))
  }
  BEGIN { permute("", "abcdefghi") }
' | "$PROGRAM" | awk '
  /^PROGRAM NOTE/ { notes++; in_plot = 1; next }
  /^As the curtain falls/ { in_plot = 0 }
  /^The management regrets/ { flawed++ }
  in_plot && /(^| )([Hh]e|him|[Ss]he|her|it|other)([ .,]|$)|\?\?\?/ { unnamed++ }
  length($0) > 80 { wide++ }
  END {
    printf "%d notes, %d flawless, %d rows with a pronoun, %d too wide\n",
      notes, notes - flawed, unnamed, wide
    exit !(notes == 362880 && notes - flawed == 41 && unnamed + wide == 0)
  }
'

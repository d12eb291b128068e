#!/bin/sh
# Plays the built program, $PROGRAM, and gives it input that no player should.
set -eu

expect_text() {
  grep -qF -- "$1" out || { echo "expected '$1', but got: $(tail -n 20 out)"; exit 1; }
}

printf 'f g b\nwhy b2\nundo\nundo\nb h a g c i e d\nquit\nagain\n' | "$PROGRAM" > out
expect_text 'Tonio protests: "But I don'"'"'t have the elixir!"'
expect_text '"it" is the elixir (in G1), the most recently mentioned prop.'
expect_text 'The Marriage of Marietta and Orlando, or The Death of Lucinda'
expect_text '[x] The conductor'
if grep -q 'Another gust' out; then echo "it read on after quit"; exit 1; fi

# Bytes that aren't text, and a line of ten million pages, are refused, and the game goes on.
{
  printf '\377\376\033[2J\n'
  head -c 10000000 /dev/zero | tr '\0' a
  printf '\nf\n'
} | "$PROGRAM" > out
expect_text "That's neither a command nor a page"
expect_text 'Page A can only be performed once'
expect_text 'Performed: F.'

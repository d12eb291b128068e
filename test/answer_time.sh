#!/bin/sh
# The built program, $PROGRAM, has two seconds for each answer. These try the most orders.
set -eu

mkfifo typed printed
"$PROGRAM" < typed > printed &
exec 3> typed 4< printed

expect_in_time() {
  echo "$1" >&3
  timeout 2 grep -qxF -- "$2" <&4 || { echo "'$1' didn't print '$2' within 2 s"; exit 1; }
}

expect_in_time aim 'Mother: 10 ways.'
expect_in_time hint 'Try page F, which leaves 14741 ways.'

# Once an aim is lost, each shorter order is counted in turn, back to the empty one.
expect_in_time ecabdfghi 'Priest: no way since page E. Take back 9 pages.'
expect_in_time aim 'Mother: no way since page E. Take back 9 pages.'
expect_in_time hint 'Priest: no way since page E. Take back 9 pages.'
expect_in_time bookmark 'Bookmarked: E C A B D F G H I.'
expect_in_time rewind 'Priest: 69639 ways.'
expect_in_time again 'Priest: 69639 ways.'
expect_in_time back 'Priest: no way since page E. Take back 9 pages.'

echo quit >&3
wait $!

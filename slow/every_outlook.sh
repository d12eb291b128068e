#!/bin/sh
# Checks the outlook and the hint of the built program, $PROGRAM, at every position that has a way,
# and the outlook after each page that loses the last one. The ways are counted from what the
# program prints as it performs all 362,880 orders. It can take over a minute, so run it by hand:
#
#     stet build && PROGRAM="$PWD/tmp/main" slow/every_outlook.sh
set -eu

work=$(mktemp -d)
trap 'rm -r "$work"' EXIT
cd "$work"

# Lists each order with each request that it grants.
awk '
  function permute(done, rest,   at) {
    if (rest == "") { print done; print "again"; return }
    for (at = 1; at <= length(rest); at++)
      permute(done substr(rest, at, 1), substr(rest, 1, at - 1) substr(rest, at + 1))
  }
  BEGIN { permute("", "abcdefghi") }
' | "$PROGRAM" | awk '
  /^        \?\? / { flagged = 1 }
  /^        !! / { protested = 1 }
  /^        [A-Za-z]+ returns to life/ { revived = 1 }
  /^PROGRAM NOTE/ {
    getline title
    getline order
    sub(/.*from pages /, "", order)
    gsub(/ /, "", order)
    if (title ~ /Marriage/) print "Priest", order
    if (!flagged) print "Prompter", order
    if (revived) print "Doctor", order
    if (!flagged && !protested) {
      print "Conductor", order
      if (title !~ /Death/) print "Children", order
      if (title ~ /Death.*Tonio/) print "Critic", order
      if (title ~ /Marriage of Lucinda and Tonio/ && title !~ /Death.*(Lucinda|Tonio)/)
        print "Mother", order
    }
    flagged = protested = revived = 0
  }
' > grants

# Writes the commands that visit each position, and the answers that they should get.
awk '
  function ways_text(count) { return count (count == 1 ? " way" : " ways") }
  function ask(request, start, outlook) {
    print "aim off\nagain" (start == "" ? "" : "\n" start) "\naim " request
    print request ": " outlook > "expected"
  }
  function visit(request, start,   at, page, count, best, most) {
    if (length(start) == 9) { ask(request, start, "granted by this order."); return }
    for (at = 1; at <= 9; at++) {
      page = substr("ABCDEFGHI", at, 1)
      if (index(start, page)) continue
      count = ways[request, start page] + 0
      if (count > most) { best = page; most = count }
      if (count) visit(request, start page)
      else ask(request, start page, "no way since page " page ". Take back 1 page.")
    }
    ask(request, start, ways_text(ways[request, start]) ".")
    print "hint"
    print "Try page " best ", which leaves " ways_text(most) "." > "expected"
  }
  { requests[$1]; for (size = 0; size <= 9; size++) ways[$1, substr($2, 1, size)]++ }
  END { for (request in requests) visit(request, "") }
' grants | "$PROGRAM" | grep -E '^([A-Z][a-z]+: |Try page )' | grep -v '^Performed: ' > answers

cmp expected answers
test "$(cut -d ' ' -f 1 grants | sort -u | wc -l)" -eq 7
echo "$(wc -l < answers) answers are right"

#!/bin/sh
# Runs each command on stories of about a million lines, whose answers are known from their shape.
set -eu

fail() {
  echo "$1"
  exit 1
}

# Usage: expect_verdict VERDICT LINE FACT
expect_verdict() {
  answer=$("$PROGRAM" ask index "$2" "$3" | head -n 1)
  [ "${answer%%:*}" = "$1" ] || fail "$2 $3: expected $1, but got '$answer'"
}

# Usage: expect_count COUNT PATTERN FILE
expect_count() {
  count=$(grep -c -- "$2" "$3" || true)
  [ "$count" = "$1" ] || fail "expected $1 lines with '$2' in $3, but got $count"
}

# 20,000 forks in a row. Both ways reveal bothN, and only the left one reveals leftN.
awk 'function prose(  i) { for (i = 0; i < 14; i++) print "The wheel turns, and someone speaks." }
BEGIN {
  for (n = 0; n < 20000; n++) {
    print "== fork" n; prose(); print "-> left" n; print "-> right" n
    print "== left" n; prose(); print "+ both" n " left" n; print "-> fork" n + 1
    print "== right" n; prose(); print "+ both" n; print "-> fork" n + 1
  }
  print "== fork20000"
  print "== cut"; print "+ secret"; print "-> fork0"
}' > story
"$PROGRAM" index story -o index > summary
expect_count 1 '^980,003 lines (2 unreachable), 60,002 scenes, 40,001 facts$' summary
expect_verdict certain fork20000 both0
expect_verdict certain fork20000 both19999
expect_verdict possible fork20000 left12345
expect_verdict impossible right12345:15 left12345
expect_verdict impossible fork20000 secret
expect_verdict unreachable cut:1 secret

"$PROGRAM" facts index fork20000 > facts
expect_count 20000 '^certain  *both' facts
expect_count 20000 '^possible  *left' facts

"$PROGRAM" ask index fork20000 left777 --route > routes || [ $? = 1 ]
expect_count 40000 '-> fork' routes
expect_count 1 '-> right777$' routes
expect_count 1 '-> left777$' routes

# The only small talk is the way on from each side of a fork.
"$PROGRAM" ask index fork20000 left777 --brief > brief || [ $? = 1 ]
grep -v -- '-> fork' routes | cmp - brief || fail "ask --brief left out the wrong rows"

"$PROGRAM" lines index > lines
expect_count 20000 'since fork[0-9]*:14: certain both[0-9]*; possible left' lines
expect_count 2 'unreachable' lines

# The same story with 100,000 checks, five for each fork. One of those fails, at every other fork.
awk '{ print }
/^-> left/ { n = substr($2, 5); print "! both" n " left" n; print (n % 2 ? "?" : "!") "secret" }
/^\+ both.* left/ { print "! " $3 }
/^-> fork/ && last ~ /^\+ both[0-9]*$/ { print "? both" int(n / 2) }
{ last = $0 }' story > checked
started=$(date +%s)
"$PROGRAM" check checked > report || [ $? = 1 ]
[ $(($(date +%s) - started)) -lt 10 ] || fail "100,000 checks took over ten seconds"
expect_count 1 '^100,000 checks: 90,000 passed, 10,000 failed, 0 unreachable$' report
expect_count 10000 "^checked:[0-9]*: fork[0-9]*[13579]:15 needs secret to be certain, but it's imp" report

awk '{ print } $0 == "== fork20000" { print "? left777" }' story > checked
"$PROGRAM" check checked --route > report || [ $? = 1 ]
expect_count 20000 '-> fork' report
expect_count 1 '-> right777$' report
"$PROGRAM" check checked --brief > brief || [ $? = 1 ]
grep -v -- '-> fork' report | cmp - brief || fail "check --brief left out the wrong rows"

# A map of 500 by 400 rooms with doors both ways, which is one huge loop with many ways round.
# The middle column is a wall with one gate in it, and every tenth room has a clue.
awk 'function door(x, y) {
  if (x >= 0 && x < 500 && y >= 0 && y < 400 && (x != 250 || y == 200)) print "-> r" x "_" y
}
BEGIN {
  for (y = 0; y < 400; y++) for (x = 0; x < 500; x++) {
    print "== r" x "_" y
    if (x % 10 == 0) print "+ clue" x "_" y
    door(x + 1, y); door(x - 1, y); door(x, y + 1); door(x, y - 1)
  }
}' > story
"$PROGRAM" index story -o index > summary
expect_verdict certain r499_399 clue250_200
expect_verdict possible r249_200 clue250_200
expect_verdict possible r499_399 clue260_200
expect_verdict possible r0_0 clue490_399
expect_verdict impossible r499_399 clue250_7
expect_verdict unreachable r250_7 clue0_0

"$PROGRAM" facts index r499_399 > facts
expect_count 2 '^certain' facts
expect_count 399 '^impossible' facts

# A corridor that's entered from both ends, where every room leads back to one map. The route that
# misses the key is found one room at a time, and this takes minutes if each step revisits the map.
awk 'BEGIN {
  last = 250000
  print "== start"; print "-> r0"; print "+ key"; print "-> r" last
  print "== map"; print "-> r" last
  for (n = 0; n <= last; n++) {
    print "== r" n
    if (n < last) print "-> r" n + 1
    if (n > 0) print "-> r" n - 1
    print "-> map"
  }
}' > story
started=$(date +%s)
"$PROGRAM" index story -o index > summary
[ $(($(date +%s) - started)) -lt 60 ] || fail "the corridor took over a minute to index"
expect_verdict possible r0 key

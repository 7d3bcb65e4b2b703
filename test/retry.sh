#!/bin/sh
# Loses the longest games that there are with the built program, $PROGRAM, and then retries them.
set -eu

yes pass | head -n 19 > passes
lose() { "$PROGRAM" --seed 7 --side mouse --level easy; }

# Even in a pipe, the ending is written before the search. So the first read that has it comes too
# soon to have the turning point.
lose < passes | while dd bs=1M count=1 of=piece 2> /dev/null && [ -s piece ]; do
  if grep -q 'You lose\.' piece; then tail -n 1 piece > last; fi
done
[ "$(cat last)" = 'You lose.' ] || { echo "the ending waited for: $(cat last)"; exit 1; }

{ cat passes; echo retry; } | lose > out
[ "$(grep -c '^Taken back: pass$' out)" = 16 ]

# The longest night of all lasts for exactly its turns, and has a turning point too.
{ yes pass | head -n 26; echo retry; } | "$PROGRAM" --seed 7 --side mouse --turns 25 > out
[ "$(grep -c '^The mouse waits\.$' out)" = 25 ]
grep -q '^Dawn breaks\.' out
grep -q '^The game turned on your move 10, pass\.$' out
[ "$(grep -c '^Taken back: pass$' out)" = 16 ]

# A number of any length is only too large.
{ printf 'pass\nundo '; head -c 10000000 /dev/zero | tr '\0' 9; echo; } | lose > out
grep -qF "You haven't made that many moves." out

# Writing the ending early doesn't hide that output was lost.
code=0
lose < passes > /dev/full 2> /dev/null || code=$?
[ $code = 101 ]

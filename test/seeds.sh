#!/bin/sh
# Checks that seeds give the nets that they always have, by the checksum of each one's picture.
# Nets are chosen by rehearsal, so a change to the opponent can fail this too.
# The last four seeds each throw away a net on which the search would maroon the mouse.
set -eu

while read -r seed expected; do
  "$PROGRAM" --seed "$seed" --side mouse < /dev/null | sed -n '/^ 1 /,/^ 5 /p' > net
  if [ "$(cksum < net | cut -d ' ' -f 1)" != "$expected" ]; then
    echo "seed $seed now gives a different net:"
    cat net
    exit 1
  fi
done << END
0 1736280641
1 1240769420
2 3464959609
3 4001766377
4 3017394004
5 3348111400
6 3378134653
7 4252988438
8 3431738168
9 3417638114
10 3654675872
11 3054953437
498 3585349429
506 4041426347
1552 1408599400
1671 987781748
END

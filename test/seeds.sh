#!/bin/sh
# Checks that seeds keep their nets, by the checksum of each one's picture, and their dawns.
# Nets are chosen by rehearsal, so a change to the opponent can fail this too.
# The last four seeds each keep a net whose rehearsal has to stop the mouse cutting itself off.
set -eu

while read -r seed checksum turns; do
  "$PROGRAM" --seed "$seed" --side mouse --level hard < /dev/null > shown
  if [ "$(sed -n '/^ 1 /,/^ 5 /p' shown | cksum | cut -d ' ' -f 1)" != "$checksum" ] ||
    ! grep -q "with $turns turns left" shown; then
    echo "seed $seed now gives a different net, or not $turns turns:"
    cat shown
    exit 1
  fi
done << END
0 1736280641 13
1 1240769420 12
2 3464959609 14
3 4001766377 11
4 3017394004 12
5 3348111400 11
6 3378134653 14
7 4252988438 14
8 3431738168 10
9 3417638114 11
10 3654675872 14
11 3054953437 10
17 1443915857 12
85 2330195790 13
254 3755728184 12
498 2754340255 11
506 2322302384 13
1552 3299445880 14
1671 4043242783 14
END

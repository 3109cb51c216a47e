#!/bin/sh
# Accepts 6,000 differences, half of which are all alike, and then makes one torque wrong.
set -eu

awk 'BEGIN {
  for (n = 1; n <= 3000; n++) {
    printf "## ユニットU%d\n\n電源は100Vです。\n\n", n > "ja.md"
    printf "1. 窓口は内線%dです。\n2. ボルトB%dを25N・mで締めます。\n\n", n + 10000, n > "ja.md"
    printf "## Unit U%d\n\nThe supply is 120 V.\n\n", n > "en.md"
    printf "1. Call extension %d.\n2. Tighten bolt B%d to 25 Nm.\n\n", n + 20000, n > "en.md"
  }
}'

code=0
"$PROGRAM" ja.md en.md > report || code=$?
[ "$code" = 1 ]
awk '/^$/ { print "  ok: local " NR } { print }' report > ok.txt

"$PROGRAM" ja.md en.md --accepted ok.txt --all > next.txt
[ "$(tail -n 1 next.txt)" = 'Compared 12,000 passages: problems in 0, accepted in 6000.' ]
[ "$(grep '^  ok:' next.txt)" = "$(grep '^  ok:' ok.txt)" ]

sed 's/B1500 to 25/B1500 to 52/' en.md > revised.md
code=0
"$PROGRAM" ja.md revised.md --accepted next.txt > out || code=$?
[ "$code" = 1 ]
[ "$(grep '^  ' out)" = '  ! torque: 25 N·m in Japanese, but 52 N·m in English' ]
[ "$(tail -n 1 out)" = 'Compared 12,000 passages: problems in 1, accepted in 6000.' ]

#!/bin/sh
# Leaves 20,000 footers out of each manual, and finds the line of its one wrong torque.
set -eu

awk 'BEGIN {
  for (n = 1; n <= 5000; n++) {
    printf "据付説明書 %d\n## ユニットU%d\n\n警告：電源を\nBFP-A3652-C  %d\n切ります。\n\n", n, n, n > "ja.md"
    printf "| 軸 | トルク（N・m） |\nBFP-A3652-C\n|---|---|\nBFP-A3652-C\n| J%d | 25 |\n\n", n > "ja.md"
    printf "## Unit U%d\n%d  BFP-A3653-C\n\nWARNING\nBFP-A3653-C\nTurn off the power.\n\n", n, n > "en.md"
    printf "| Axis | Torque (N·m) |\n|---|---|\nBFP-A3653-C\nBFP-A3653-C\n" > "en.md"
    printf "| J%d | %d |\n\n", n, n == 4000 ? 52 : 25 > "en.md"
  }
}'

code=0
"$PROGRAM" ja.md en.md --footer BFP-A365 --footer 据付説明書 > out 2> errors || code=$?
[ "$code" = 1 ]
[ ! -s errors ]

# One footer of each section is inside its warning.
listed() { grep -n -A"$2" "$3" "$1" | sed -n "s/^\([0-9]*\)-\(BFP.*\)/$1:\1: left out of a warning: \2/p"; }

cat > expected <<END
ja.md:$(grep -n 'J4000 ' ja.md | cut -d: -f1): [row] J4000 | 25
en.md:$(grep -n 'J4000 ' en.md | cut -d: -f1): [row] J4000 | 52
  ! torque: 25 N·m in Japanese, but 52 N·m in English

$(listed ja.md 1 '^警告')
$(listed en.md 1 '^WARNING')

Lines left out: 20000 in Japanese, 20000 in English.
Compared 20,000 passages: problems in 1.
END
diff expected out

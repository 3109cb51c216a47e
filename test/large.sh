#!/bin/sh
# Compares manuals of 2,000 sections. The English one lacks 50 sections and has one wrong torque.
set -eu

awk 'BEGIN {
  for (n = 1; n <= 2000; n++) {
    printf "## ユニットU%dの交換\n\n", n > "ja.md"
    printf "このユニットの質量は%dkgで、周囲温度0〜40℃で使用します。\n\n", n % 30 + 2 > "ja.md"
    printf "警告：作業の前に電源を切ってください。\n\n" > "ja.md"
    printf "1. カバーを外します。\n2. ボルト四本を%dN・mで締めます。\n\n", n % 40 + 5 > "ja.md"
    printf "作業の後で動作を確認します。異常があれば連絡してください。\n\n" > "ja.md"
    if (n > 500 && n <= 550) continue

    printf "## Replacing unit U%d\n\n", n > "en.md"
    printf "This unit weighs %d kg. Use it at an ambient 0 to 40°C.\n\n", n % 30 + 2 > "en.md"
    printf "WARNING: Turn off the power before you begin.\n\n" > "en.md"
    torque = n == 1500 ? 99 : n % 40 + 5
    printf "1. Remove the cover.\n2. Tighten the four bolts to %d Nm.\n\n", torque > "en.md"
    printf "Check its operation afterward, and contact us if anything is wrong.\n\n" > "en.md"
  }
}'

code=0
"$PROGRAM" ja.md en.md > out || code=$?
tail -n 1 out
[ "$code" = 1 ]
[ "$(grep -c 'no counterpart for the Japanese WARNING' out)" = 50 ]
[ "$(grep 'in English' out)" = '  ! torque: 25 N·m in Japanese, but 99 N·m in English' ]

# One step with 20,000 ruled lines has to be read in one pass, and its last line's warning found.
awk 'BEGIN {
  print "1. 外します。"
  for (n = 1; n <= 20000; n++) print "   回します。\n   ---"
  print "   待ちます。警告：高温です。\n   ---\n   閉じます。"
}' > ja.md
echo '1. Remove it.' > en.md

code=0
"$PROGRAM" ja.md en.md > out || code=$?
[ "$code" = 1 ]
grep -qxF 'ja.md:40002: [WARNING] 高温です。' out

#!/bin/sh
# Has the built program work out the key of every puzzle in a real list, and checks what it prints.
set -eu

list=$(dirname "$0")/../lists/winter.txt
"$PROGRAM" "$list" --format text --count 1000 > page

awk '
  function reject(why) { print why ": " $0; failed = 1; exit }

  NR == FNR { for (i = 1; i <= NF; i++) listed[toupper($i)] = 1; next }

  # As in "3. BOOTS + COAT = TOAST  (medium, 1 trial)".
  /^[0-9]+\. .*\)$/ {
    trials = $8 == "no" ? 0 : $8 + 0
    if (trials < most) reject("out of order")
    if (($7 == "(easy,") != (trials == 0)) reject("wrongly graded")
    most = unshown[$1] = trials
  }

  # As in "3. BOOTS + COAT = TOAST is", and then the same in digits.
  /^[0-9]+\. .* is / {
    key = $1
    keys++
    if (!listed[$2] || !listed[$4] || !listed[$6]) reject("not from the list")
    if ($8 + $10 != $12) reject("not a true sum")
  }

  $1 == "Trial:" { unshown[key]-- }

  END {
    if (failed) exit 1
    for (key in unshown) if (unshown[key] != 0) { print "miscounted trials in " key; exit 1 }
    if (keys != 586) { print "expected 586 keys, but got " keys; exit 1 }
  }
' "$list" page

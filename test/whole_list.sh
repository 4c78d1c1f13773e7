#!/bin/sh
# Has the built program work out the key of every puzzle in a real list, and checks what it prints.
set -eu
. "$(dirname "$0")/helpers.sh"

"$PROGRAM" "$winter_list" --format text --count 1000 > page

# A note beside one of its words changes nothing.
{ cat "$winter_list"; echo 'sledge # not easter, that is for spring'; } > noted
"$PROGRAM" noted --format text --count 1000 | cmp - page

awk '
  function reject(why) { print why ": " $0; failed = 1; exit }

  NR == FNR { for (i = 1; i <= NF; i++) listed[toupper($i)] = 1; next }

  # As in "3. BOOTS + COAT = TOAST  (medium, 1 trial)".
  /^[0-9]+\. .*\)$/ {
    trials = $8 == "no" ? 0 : $8 + 0
    if (trials < most) reject("out of order")
    if (($7 == "(easy,") != (trials == 0)) reject("wrongly graded")
    most = unshown[$1] = trials
  }

  # As in "3. BOOTS + COAT = TOAST is", and then the same in digits.
  /^[0-9]+\. .* is / {
    key = $1
    keys++
    if (!listed[$2] || !listed[$4] || !listed[$6]) reject("not from the list")
    if ($8 + $10 != $12) reject("not a true sum")
  }

  $1 == "Trial:" { unshown[key]-- }

  END {
    if (failed) exit 1
    for (key in unshown) if (unshown[key] != 0) { print "miscounted trials in " key; exit 1 }
    if (keys != 586) { print "expected 586 keys, but got " keys; exit 1 }
  }
' "$winter_list" page

# The SVG has to show the same as that text. Both are reduced to a line for each card and each key,
# without spaces. The tests in src/svg_page.tests check where things are drawn.
"$PROGRAM" "$winter_list" --count 1000 --out page.svg

awk '
  # A row is drawn from its units.
  function row(word) { return word == "" ? "" : row(substr(word, 2)) substr(word, 1, 1) }

  /^[0-9]+\. .*\)$/ {
    gsub(/[(,]/, "", $7)
    grade[$1] = $7 "," $8 $9
    printf "\n%d%s", $1, toupper($7) row($2) row($4) row($6) "+"
  }

  /^[0-9]+\. .* is / { printf "\n%s", $1 $2 $3 $4 $5 $6 grade[$1] row($8) row($10) row($12) "+" }
  /^ / { sub(/:/, ""); printf "%s", $0 }
' page | tr -d ' )' > from_text

# This leaves out the headings, and the small centered marks around each sum.
no_break_space=$(printf '\302\240')
awk '
  BEGIN { RS = "<"; FS = ">" }
  !/^(text|tspan) / || (/"middle"/ && (/Georgia/ || !/#22303c/)) { next }
  { printf "%s%s", (/Georgia/ ? "\n" : ""), $2 }
' page.svg | sed "s/&#39;/'/g; s/$no_break_space//g; s/ //g" > from_svg

test "$(grep -c . from_svg)" = $((2 * 586))
cmp from_text from_svg

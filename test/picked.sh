#!/bin/sh
# Has the built program do the whole job: list every sum, paste them back, and make each part.
set -eu
. "$(dirname "$0")/helpers.sh"

"$PROGRAM" "$winter_list" --count 1000 --format text > searched
"$PROGRAM" "$winter_list" --count 1000 --format text --part sums > listed
grep '^[0-9]' listed > picks
test "$(wc -l < picks)" = 586

# The pasted sums get the grades and keys that they had. A search of this list would never finish.
{ cat "$winter_list"; seq 100000 299999 | tr 0-9 a-j; } > long_list
"$PROGRAM" long_list --sums picks --format text | cmp - searched

# Each part has the same sums under the same numbers, whether they were searched for or picked.
sed 's/  (.*//' picks > numbered
for part in sums key answers; do
  "$PROGRAM" "$winter_list" --sums picks --format text --part $part > picked
  "$PROGRAM" "$winter_list" --count 1000 --format text --part $part | cmp - picked
  grep '^[0-9]' picked | sed 's/  (.*//; s/ is .*//' | cmp - numbered
done

"$PROGRAM" "$winter_list" --title "Winter Sums" --part answers --out answers.svg
test "$(grep -c ' is <tspan' answers.svg)" = 6
test "$(sed -n '1s/.*height="\([0-9]*\).*/\1/p' answers.svg)" -le 400

# However many bad lines there are, each is reported.
yes 'coat + hat = boots' | head -n 50000 > bad
expect_exit 2 "$PROGRAM" "$winter_list" --sums bad --out none.svg
test ! -e none.svg
test "$(grep -c 'line [0-9]* has no solution' err)" = 50000

# Ten different long addends.
cat > tall <<SUM
EPQYEQPEI + RYRYRYYOE + RTIUQIIRU + WEYUWITEQ + EOPIYWURY + TTPWWPYUY + EOUROPYWW + ETUIIIIQT + UTIIOIRWI + UTIOTOUOT = RUOTPYUQOW
SUM
"$PROGRAM" tall --sums tall --part answers --format text 2> err | grep -q '^1\. .* is '

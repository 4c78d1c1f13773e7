#!/bin/sh
# Has the built program make one month's page after another, passing over the used sums.
set -eu
. "$(dirname "$0")/helpers.sh"

sums() { "$PROGRAM" "$winter_list" --part sums --format text "$@" 2> err | grep ' = '; }
unnumbered() { sed 's/^[0-9]*\. //' "$@" | sort; }

# Three issues and the rest have every sum once between them, with the grade that it had.
: > used
for count in 6 6 6 1000; do
  sums --used used --count $count > month
  grep -q ", $(grep -c . used) already used\$" err
  cat month >> used
done
sums --count 1000 | unnumbered > all
test "$(wc -l < all)" = 586
unnumbered used | cmp - all

# Half a million other sums change nothing, and nor does another order of the addends.
seq 100000 599999 | tr 0-9 a-j | sed 's/.*/& + snow = frost/' > long
sed '1d; s/\([A-Z]*\) + \([A-Z]*\)/\2 + \1/' used >> long
test "$(sums --used long)" = "$(head -n 1 used)"
grep -q ', 585 already used$' err

# Nor does a file for each sum.
sed 1d used | split -l 1 -a 3 - sum_
test "$(sums $(printf -- '--used %s ' sum_*))" = "$(head -n 1 used)"
grep -q ', 585 already used$' err

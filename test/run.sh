#!/bin/sh
# Tests the output and exit codes of the built program.
set -eu
. "$(dirname "$0")/helpers.sh"

echo 'send more money' > in
expect_exit 0 "$PROGRAM" in --format text
expect_text out 'SEND + MORE = MONEY'

expect_exit 0 "$PROGRAM" in --out page.svg
expect_text page.svg '</svg>'

echo 'sun beach' > barren
expect_exit 1 "$PROGRAM" barren --out none.svg
expect_text err 'yields no puzzle'
test ! -e none.svg

# Two entries of a million letters, which agree until their last column.
run=$(head -c 1000000 /dev/zero | tr '\0' a)
printf '%sb %sc d send more money' "$run" "$run" > long
expect_exit 0 "$PROGRAM" long --format text
expect_text out 'SEND + MORE = MONEY'

# One entry of 20,480 different kanji, of which seven look like a letter of the other.
LC_ALL=C awk 'BEGIN {
  for (c = 19968; c < 40448; c++) printf "%c%c%c", 224 + int(c / 4096), 128 + int(c / 64) % 64, 128 + c % 64
}' > kanji
echo ' カエロニタトー send more money' >> kanji
expect_exit 0 "$PROGRAM" kanji --format text
test "$(grep -c 'look the same.* in カエロニタトー$' err)" = 7

expect_exit 2 "$PROGRAM" missing
expect_text err 'no such file or folder'

expect_exit 0 "$PROGRAM" --help
expect_text out usage

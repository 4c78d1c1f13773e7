#!/bin/sh
# Tests the output and exit codes of the built program, $PROGRAM. It runs in an empty folder.
set -eu

# Runs a command, saves what it prints in the files out and err, and checks its exit code.
expect_exit() {
  expected_code=$1
  shift
  code=0
  "$@" > out 2> err || code=$?
  if [ "$code" != "$expected_code" ]; then
    echo "$*: expected exit code $expected_code, but got $code: $(cat err)"
    exit 1
  fi
}

expect_text() {
  grep -qF -- "$2" "$1" || { echo "expected '$2' in $1, but got: $(cat "$1")"; exit 1; }
}

echo 'send more money' > in
expect_exit 0 "$PROGRAM" in --format text
expect_text out 'SEND + MORE = MONEY'

expect_exit 0 "$PROGRAM" in --out page.svg
expect_text page.svg '</svg>'

expect_exit 2 "$PROGRAM" --out in < in
expect_text in 'send more money'

echo 'sun beach' > barren
expect_exit 1 "$PROGRAM" barren --out none.svg
expect_text err 'yields no puzzle'
test ! -e none.svg

# Two entries of a million letters, which agree until their last column.
run=$(head -c 1000000 /dev/zero | tr '\0' a)
printf '%sb %sc d send more money' "$run" "$run" > long
expect_exit 0 "$PROGRAM" long --format text
expect_text out 'SEND + MORE = MONEY'

# One entry of 20,480 different kanji, of which seven look like a letter of the other.
LC_ALL=C awk 'BEGIN {
  for (c = 19968; c < 40448; c++) printf "%c%c%c", 224 + int(c / 4096), 128 + int(c / 64) % 64, 128 + c % 64
}' > kanji
echo ' カエロニタトー send more money' >> kanji
expect_exit 0 "$PROGRAM" kanji --format text
test "$(grep -c 'look the same.* in カエロニタトー$' err)" = 7

expect_exit 2 "$PROGRAM" missing
expect_text err 'no such file or folder'

expect_exit 0 "$PROGRAM" --help
expect_text out usage

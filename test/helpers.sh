# What the scripts share. Each runs in an empty folder, with the built program in $PROGRAM.

winter_list=$(dirname "$0")/../lists/winter.txt

fail() { echo "$*"; exit 1; }

# Runs a command, saves what it prints in the files out and err, and checks its exit code.
expect_exit() {
  expected_code=$1
  shift
  code=0
  "$@" > out 2> err || code=$?
  [ "$code" = "$expected_code" ] || fail "$*: expected exit code $expected_code, but got $code: $(cat err)"
}

expect_text() { grep -qF -- "$2" "$1" || fail "expected '$2' in $1, but got: $(cat "$1")"; }

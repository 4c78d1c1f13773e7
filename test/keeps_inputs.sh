#!/bin/sh
# A file that a run reads is kept, whatever is sent to it and by whichever name.
set -eu
. "$(dirname "$0")/helpers.sh"

echo 'thaw hat north ice ski skis send more money' > list
echo 'send + more = money' > picks
echo 'ice + ski = skis' > january
echo 'thaw + hat = north' > february
mkdir folder
for file in list picks january february; do
  cp $file $file.original
  ln $file $file.hard
  ln -s $file $file.soft
done

# The commands. Each reads its files by the names in these variables.
name_plainly() { list=list picks=picks january=january february=february; }
named() { "$PROGRAM" $list "$@"; }
redirected() { "$PROGRAM" "$@" < $list; }
redirected_by_name() { "$PROGRAM" /dev/stdin "$@" < $list; }
picked() { named --sums $picks "$@"; }
one_month() { named --used $january "$@"; }
two_months() { one_month --used $february "$@"; }
all_named() { two_months --sums $picks "$@"; }
all_redirected() { redirected --used $january --used $february --sums $picks "$@"; }

# The ways to write to a file. Each is given a command and the file.
saved() { $1 --out "$2"; }
added() { $1 >> "$2"; }
added_as_text() { $1 --format text >> "$2"; }
added_in_part() { $1 --format text --part sums >> "$2"; }
added_by_name() { $1 --out /dev/stdout >> "$2"; }
written_over() { $1 1<> "$2"; }
with_messages() { $1 >> "$2" 2>&1; }
only_messages() { $1 2>> "$2"; }
ways='saved added added_as_text added_in_part added_by_name written_over with_messages only_messages'

# Tries every way of writing to $2, by each of its names, in the command $1.
expect_kept() {
  case $2 in
    list) refusal='would overwrite the word list' ;;
    picks) refusal='would overwrite the file of picks' ;;
    *) refusal='would overwrite the file of used sums' ;;
  esac

  for way in $ways; do
    for name in $2 $2.hard $2.soft folder/../$2 "$PWD/$2"; do
      expect_exit 2 $way $1 "$name"
      [ ! -s out ] || fail "$way $1 $name: it printed a page"
      cmp -s $2.original "$name" || fail "$way $1 $name: the file was changed"
      case $way in
        *_messages) [ ! -s err ] || fail "$way $1 $name: it said $(cat err)" ;;
        *) expect_text err "$refusal" ;;
      esac
    done
  done
}

# A pipe gets the page, and so does a file that isn't read, even if it's like one that is.
expect_others_written() {
  $1 > page 2> err
  expect_text page '</svg>'
  $1 2> err | cmp - page
  $1 --out /dev/stdout 2> err | cmp - page
  cp list twin
  expect_exit 0 saved $1 twin
  cmp twin page
  cp list twin
  expect_exit 0 added $1 twin
  cat list page | cmp - twin
  only_messages $1 twin | cmp - page

  # Nothing is printed if the page is saved.
  $1 --out copy >> list 2> err
  cmp copy page
  cmp list.original list
}

# Takes a command and the files that it reads, and has it read each file by each kind of link.
try_command() {
  command=$1
  shift
  for file in "$@"; do
    for source in $file $file.hard $file.soft; do
      name_plainly
      eval "$file=$source"
      expect_kept $command $file
      expect_others_written $command
    done
  done
}

try_command named list
try_command redirected list
try_command redirected_by_name list
try_command picked list picks
try_command one_month list january
try_command two_months list january february
try_command all_named list picks january february
try_command all_redirected list picks january february

# Standard input isn't read if the list is named.
name_plainly
: > twin
two_months < twin >> twin 2> err
expect_text twin '</svg>'

# Only an ordinary file can be spoiled. A terminal is a device, as this is.
"$PROGRAM" list --used /dev/null > /dev/null 2>&1

# Help, and a complaint about an option, come before any file is read, so they do go into one.
list=twin
cp list twin
expect_exit 0 added 'named --help' twin
expect_text twin usage
cp list twin
expect_exit 2 only_messages 'named --count 0' twin
expect_text twin --count

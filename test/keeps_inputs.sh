#!/bin/sh
# Whichever stream is sent to whichever file that a run reads, by any name, that file is kept.
set -eu

echo 'thaw hat north ice ski skis send more money' > list
echo 'send + more = money' > picks
echo 'ice + ski = skis' > january
echo 'thaw + hat = north' > february
for file in list picks january february; do
  cp $file $file.original
  ln $file $file.hard
  ln -s $file $file.soft
done

searched() { "$PROGRAM" list --used january.soft --used february "$@"; }
picked() { searched --sums picks "$@"; }
redirected() { "$PROGRAM" --used january --used february --sums picks "$@" < list; }

# Each is given a command and a file. Those that leave standard error alone are told why.
added() { $1 >> "$2"; }
added_as_text() { $1 --format text --part sums >> "$2"; }
added_by_name() { $1 --out /dev/stdout >> "$2"; }
written_over() { $1 1<> "$2"; }
saved() { $1 --out "$2"; }
with_messages() { $1 >> "$2" 2>&1; }
only_messages() { $1 2>> "$2"; }

for command in searched picked redirected; do
  $command > page 2> err
  for way in added added_as_text added_by_name written_over saved with_messages only_messages; do
    for file in list picks january february; do
      if [ $command = searched ] && [ $file = picks ]; then continue; fi
      for name in $file $file.hard $file.soft; do
        code=0
        $way $command $name > out 2> err || code=$?
        case $way in
          *_messages) is_told() { test ! -s err; } ;;
          *) is_told() { grep -q 'would overwrite' err; } ;;
        esac

        if [ $code != 2 ] || ! is_told || [ -s out ] || ! cmp -s $file.original $file; then
          echo "$command, $way, $name: exit code $code: $(cat err)"
          exit 1
        fi
      done
    done
  done

  # A pipe gets the page, and so does a file that isn't read, even if it's like one that is.
  $command 2> err | cmp - page
  cp list twin
  added $command twin 2> err
  cat list page | cmp - twin
  only_messages $command twin | cmp - page

  # Nothing is printed if the page is saved.
  $command --out copy >> list 2> err
  cmp copy page
  cmp list.original list
done

# Standard input isn't read if the list is named.
: > twin
searched < twin >> twin 2> err
grep -q '</svg>' twin

# Only an ordinary file can be spoiled. A terminal is a device, as this is.
"$PROGRAM" list --used /dev/null > /dev/null 2>&1

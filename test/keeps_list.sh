#!/bin/sh
# However the list is given and however --out names it, the list is kept. Any other file is saved.
set -eu

echo 'send more money' > original
cp original list
ln list hard
ln -s list soft
mkdir folder

named() { "$PROGRAM" "$1" --out "$2"; }
redirected() { "$PROGRAM" --out "$2" < "$1"; }
named_and_redirected() { "$PROGRAM" /dev/stdin --out "$2" < "$1"; }

for given in named redirected named_and_redirected; do
  for source in list hard soft; do
    for out in list hard soft folder/../list "$PWD/list"; do
      code=0
      $given "$source" "$out" 2> err || code=$?
      if [ "$code" != 2 ] || ! grep -q 'would overwrite' err || ! cmp -s original "$out"; then
        echo "$source, $given, with --out $out: exit code $code: $(cat err)"
        exit 1
      fi
    done

    cp original twin
    $given "$source" twin 2> err
    grep -q '</svg>' twin
    $given "$source" /dev/stdout 2> err | cmp - twin
  done
done

#!/bin/sh
# The built program's limits have to let it read the original.conf beside a resumed file, wherever
# that is. It has no terminal here, so a session that opens stops there.
set -eu

expect() {
  code=0
  "$PROGRAM" edge.conf rules --resume "$folder/edited.conf" </dev/null >output 2>&1 || code=$?
  [ $code = 1 ] && grep -qF -e "$1" output || { echo "expected $1, but:"; cat output; exit 1; }
}

mkdir work
cd work
echo "accumulate ntp server <address>" >rules
echo "ntp server a" >edge.conf
for folder in . changes/edge.conf-1 ../above "${PWD%/*}/far away"; do
  mkdir -p "$folder"
  echo "ntp server b" >"$folder/edited.conf"
  expect "can't use the terminal"
  cp edge.conf "$folder/original.conf"
  expect "can't use the terminal"
  echo "ntp server c" >>"$folder/original.conf"
  expect "--carry $folder"
  ln -sf missing "$folder/original.conf"
  expect 'original.conf": no such file'
done

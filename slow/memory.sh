#!/bin/sh
# Measures a whole process's memory at full size, which takes about five minutes. Run it in the
# package's folder.
set -e

stet build comment_tree.stet --lib c -o go/lib
cd go
for name in $(go test -tags process -list TestProcess . | grep ^Test); do
  go test -count=1 -tags process -v -run "^$name\$" .
done

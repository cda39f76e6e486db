#!/bin/sh
# Builds the library for Go, and runs the Go tests. It runs in the package's folder.
set -e

stet build comment_tree.stet --lib c -o go/lib
cd go
go vet ./...
go test -count=1 -race ./...

# Each of these needs a process to itself, but they can run side by side.
tests=
for name in $(go test -tags process -list TestProcess . | grep ^Test); do
  go test -count=1 -tags process -short -run "^$name\$" . &
  tests="$tests $!"
done

status=0
for test in $tests; do
  wait "$test" || status=1
done
exit $status

#!/bin/sh
# Runs each command in README.md's console blocks with the built program, $PROGRAM, and checks that
# it prints what's shown there.
set -eu
project=$(cd "$(dirname "$0")/.." && pwd)

mkdir tmp
ln -s "$PROGRAM" tmp/main
ln -s "$project/examples" examples

sed -n '/^```console$/,/^```$/p' "$project/README.md" | grep -v '^```' > shown
sed -n 's/^\$ //p' shown | while read -r command; do
  printf '$ %s\n' "$command"
  sh -c "$command"
done > printed

diff shown printed

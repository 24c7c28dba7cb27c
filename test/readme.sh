#!/bin/sh
# Runs README.md's examples in order, and checks that they print the lines that it shows.
set -eu

sed -n '/^```sh$/,/^```$/p' "$(dirname "$0")/../README.md" | grep -v '^```' > examples
sed -n 's/^# //p' examples > shown
[ -s shown ]

mkdir tmp
cp "$PROGRAM" tmp/main
sh -e examples > printed
grep -xFf shown printed | cmp - shown

#!/bin/sh
# The command in README.md prints the report that's shown there.
set -eu

project=$(cd "$(dirname "$0")/.." && pwd)
cp -R "$project/example" example
mkdir tmp
ln -s "$PROGRAM" tmp/main

grep '^    tmp/main ' "$project/README.md" | sh > printed.txt
awk '/^```$/ { inside = 0 } inside; /^```text$/ { inside = 1 }' "$project/README.md" > shown.txt
test -s shown.txt
diff shown.txt printed.txt

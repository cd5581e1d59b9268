#!/bin/sh
# Runs each command that README.md shows, and expects just the output that's shown under it.
set -eu
project=$(cd "$(dirname "$0")/.." && pwd)

mkdir tmp
ln -s "$PROGRAM" tmp/main
cp -R "$project/example" .

# An example is an indented block that begins with "$ ". Blank lines at its end aren't part of it.
awk '
  /^    \$ / { in_example = 1; blanks = "" }
  /^$/ { blanks = blanks "\n"; next }
  !/^    / { in_example = 0 }
  in_example { print blanks substr($0, 5); blanks = "" }
' "$project/README.md" > shown

grep -q '^\$ tmp/main standings ' shown || { echo "README.md doesn't show the standings"; exit 1; }
sed -n 's/^\$ //p' shown | while read -r command; do
  echo "\$ $command"
  sh -c "$command"
done > printed
diff shown printed

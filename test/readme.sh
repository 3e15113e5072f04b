#!/bin/sh
# Runs the commands in README.md, and checks that they print what it shows.
set -eu

project=$(dirname "$0")/..
cp -R "$project/example" .
mkdir tmp
cp "$PROGRAM" tmp/main

# The page shows a star's no-break space as a plain one, and its blank lines aren't indented.
sed -n 's/^    //p' "$project/README.md" > shown
sed -n 's/^\$ //p' shown | while IFS= read -r command; do
  printf '$ %s\n' "$command"
  sh -c "$command" 2>&1 || true
done | sed "s/$(printf '\302\240')/ /; /^\$/d" > printed

[ -s shown ]
diff shown printed

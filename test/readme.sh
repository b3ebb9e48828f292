#!/bin/sh
# Each command in README.md's example prints just what's shown below it.
set -e

top="$(dirname "$0")/.."
mkdir out
ln -s "$PROGRAM" out/widewords
cp -R "$top/examples" examples

sed -n '/^## An example/,/^## Writing/s/^    //p' "$top/README.md" > shown
sed -n 's/^\$ //p' shown > commands
[ -s commands ]
while read -r command; do
  echo "\$ $command"
  $command
done < commands > printed

# An empty line of the example has no indent, so it isn't among those that are shown.
grep . printed | diff shown -

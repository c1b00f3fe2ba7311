#!/bin/sh
# Runs each example in README.md as a new user would, in a project that has added this package. It
# has to print just what the `text` block after it shows.
set -eu

package=$PWD
work=$(mktemp -d)
trap 'rm -rf "$work"' EXIT
cd "$work"

awk '
  /^```stet$/ { count += 1; file = count ".example"; next }
  /^```text$/ { file = count ".expected"; next }
  /^```$/ { file = "" }
  file != "" { print > file }
' "$package/README.md"

stet new caller tool empty
cd caller
stet add "$package" local/bands
for example in ../*.example; do
  cp "$example" src/main.stet
  stet run src/main.stet > ../printed
  diff "${example%.example}.expected" ../printed
done

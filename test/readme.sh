#!/bin/sh
# Runs each program in README.md as a new user would, and compares what it prints with the text
# block that follows it.
set -eu

package=$PWD
work=$(mktemp -d)
trap 'rm -rf "$work"' EXIT
cd "$work"

awk '
  /^```stet$/ { file = (++count) ".stet"; next }
  /^```text$/ { file = count ".txt"; next }
  /^```$/ { file = "" }
  file { print > file }
' "$package/README.md"

stet new letters tool empty
cd letters
stet add "$package" local/undated
for program in ../*.stet; do
  cp "$program" src/main.stet
  stet run > printed.txt
  diff "${program%.stet}.txt" printed.txt
done

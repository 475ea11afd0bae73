#!/bin/sh
# Runs each of README.md's programs as a new user would, and compares what it prints with the text
# that's shown after it.
set -eu

package=$(pwd)
work=$(mktemp -d)
trap 'rm -r "$work"' EXIT
cd "$work"
cp "$package/package.stet" .
stet add "$package" local/marbling

awk '
  /^```stet/ { count++; file = count ".program"; next }
  /^```text/ { file = count ".shown"; next }
  /^```/ { file = "" }
  file { print > file }
' "$package/README.md"

for program in *.program; do
  cp "$program" main.stet
  stet run main.stet > printed
  diff "${program%.program}.shown" printed
done

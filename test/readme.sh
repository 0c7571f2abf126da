#!/bin/sh
# Runs each of README.md's examples as a user would, and compares what it prints with the text below it.
set -eu

package=$PWD
work=$(mktemp -d)
trap 'rm -rf "$work"' EXIT

cd "$work"
awk '
  /^```stet$/ { count += 1; file = "example" count ".stet"; next }
  /^```text$/ { file = "example" count ".txt"; next }
  /^```$/ { file = ""; next }
  file != "" { print > file }
' "$package/README.md"

stet new app tool empty > /dev/null
cd app
stet add "$package" local/timealign > /dev/null

for example in "$work"/example*.stet; do
  cp "$example" src/main.stet
  stet run src/main.stet > "$work/printed"
  diff "${example%.stet}.txt" "$work/printed"
done

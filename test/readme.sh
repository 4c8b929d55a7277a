#!/bin/sh
# Checks that each of README.md's samples runs as shown, in a new project, and prints the text that
# follows it.
set -eu

package=$PWD
work=$(mktemp -d)
trap 'rm -rf "$work"' EXIT

awk -v work="$work" '
  /^```stet/ { file = work "/" ++count ".stet"; next }
  /^```text/ { file = work "/" count ".txt"; next }
  /^```/ { file = "" }
  file { print > file }
' README.md

mkdir "$work/project"
cd "$work/project"
stet new . tool empty > /dev/null
stet add "$package" local/seekbuf > /dev/null
for sample in "$work"/*.stet; do
  cp "$sample" src/main.stet
  stet run src/main.stet > "$work/printed"
  diff "${sample%.stet}.txt" "$work/printed"
done

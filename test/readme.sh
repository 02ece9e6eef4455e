#!/bin/sh
# Runs each program in README.md as a user would. It has to print what the comments after its calls
# of Console.print say.
set -eu

package=$PWD
folder=$(mktemp -d)
trap 'rm -rf "$folder"' EXIT
cd "$folder"
stet new . tool empty > /dev/null
stet add "$package" local/series > /dev/null

awk '
  /^```$/ { file = "" }
  file { print > file }
  /^```stet$/ { file = "example" ++count ".txt" }
' "$package/README.md"

for example in example*.txt; do
  cp "$example" src/main.stet
  stet run src/main.stet > printed
  sed -n 's|^ *Console\.print(.*)  // ||p' "$example" | diff - printed
done

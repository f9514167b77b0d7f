#!/bin/sh
# Runs each whole program in README.md, and expects the output that's shown below it.
set -eu

folder=tmp/readme
rm -rf "$folder"
mkdir -p "$folder"
trap 'rm -rf "$folder"' EXIT

# Inside its own project, the package is imported without a scope.
awk -v folder="$folder" '
  /^```stet$/ { count++; file = folder "/example" count ".stet"; next }
  /^```text$/ { file = after_code ? folder "/example" count ".txt" : ""; next }
  /^```$/ { after_code = (file ~ /stet$/); file = ""; next }
  { after_code = 0; sub("import scope/", "import "); if (file != "") print > file }
' README.md

programs=$(grep -l '^fn main' "$folder"/*.stet)
[ "$(echo "$programs" | wc -l)" -eq 2 ]
for program in $programs; do
  stet run "$program" > "$folder/printed"
  diff "${program%.stet}.txt" "$folder/printed"
done

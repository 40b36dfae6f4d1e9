#!/bin/sh
# Follows README.md's commands, and checks that each of its programs prints what it says.
set -eu
readme=$PWD/README.md
folder=$(mktemp -d)
trap 'rm -rf "$folder"' EXIT
mkdir "$folder/extensible"
cp -R package.stet extensible.stet inner "$folder/extensible"
cd "$folder"

# Prints the nth block of code in a language.
block() {
  awk -v fence="\`\`\`$1" -v nth="$2" '
    /^```/ { inside = ($0 == fence && ++count == nth); next }
    inside
  ' "$readme"
}

eval "$(block sh 1)"
for nth in $(seq "$(grep -c '^```stet$' "$readme")"); do
  block stet "$nth" > src/main.stet
  stet run > printed.txt
  block text "$nth" | diff - printed.txt
done

#!/bin/sh
# Each program in README.md runs as it's shown there, and prints the text that follows it.
set -eu
. test/support/importer.sh

# Prints the $2th block of README.md that's marked as $1.
block() {
  awk -v kind="$1" -v wanted="$2" '
    /^```/ { is_inside = $0 == "```" kind && ++seen == wanted; next }
    is_inside
  ' "$package/README.md"
}

count=$(grep -c '^```stet$' README.md)
for at in $(seq "$count"); do
  block stet "$at" > "$programs/main.stet"
  new_program < "$programs/main.stet"
  stet run > printed.txt
  block text "$at" | diff - printed.txt
done

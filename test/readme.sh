#!/bin/sh
# Follows README.md's first example as a new user would, and expects the output that it shows.
set -eu

package=$PWD
folder=$(mktemp -d)
trap 'rm -rf "$folder"' EXIT

# Prints README.md's nth block in this language.
block() {
  awk -v fence='```'"$1" -v nth="$2" \
    '/^```/ { inside = $0 == fence && ++seen == nth; next } inside' "$package/README.md"
}

cd "$folder"
eval "$(block sh 1 | sed 's/DIR/"$package"/')"
block stet 1 > src/main.stet
found=$(eval "$(block sh 2)")
if [ "$found" != "$(block text 1)" ]; then
  echo "The example printed: $found"
  exit 1
fi

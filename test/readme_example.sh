#!/bin/sh
# Follows README.md's first example from an empty folder, and expects the output that it shows.
set -eu

package=$(pwd)
folder=$(mktemp -d)
trap 'rm -rf "$folder"' EXIT

# Prints README.md's first code block in the language $1.
first_block() {
  awk -v start="\`\`\`$1" 'inside && /^```/ { exit } inside; $0 == start { inside = 1 }' \
    "$package/README.md"
}

cd "$folder"
eval "$(first_block sh | sed 's/ DIR / "$package" /')"
first_block stet > src/main.stet
stet run > printed.txt
first_block text | diff - printed.txt

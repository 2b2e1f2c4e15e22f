#!/bin/sh
# Adds the package to an empty project, as a user would, and runs the README's examples there. Some
# mistakes only show that way, such as an import that starts at the project's root.
set -eu

package=$PWD
project=$(mktemp -d)
trap 'rm -rf "$project"' EXIT
cd "$project"

# The lines of the README's nth fenced block.
readme_block() {
  awk -v n="$1" '/^```/ { fences++; next } fences == 2 * n - 1' "$package/README.md"
}

head -n 1 "$package/package.stet" > package.stet
mkdir src
stet add "$package" you/makeorbuy

# Each example is followed by what it prints.
for block in 1 3; do
  readme_block $block > src/main.stet
  readme_block $((block + 1)) > expected.txt
  stet build src/main.stet --dev -o example
  ./example > printed.txt
  diff expected.txt printed.txt
done

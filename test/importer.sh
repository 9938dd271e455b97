#!/bin/sh
# Adds the package to a new program, and releases README.md's examples with panics and endless loops
# ruled out. An importer proves less of the package than we do, so the demo can't show this.
set -eu

package=$PWD
work=$(mktemp -d)
trap 'rm -rf "$work"' EXIT

# Prints the README's code block with this number.
block() {
  awk -v wanted="$1" '/^```/ { fences += 1; next } fences == 2 * wanted - 1' "$package/README.md"
}

stet new "$work/app" tool empty
cd "$work/app"
stet add "$package" local/overflow

# Each example is followed by what it prints.
for example in 1 3; do
  { printf 'must not panic\nmust terminate\n\n'; block "$example"; } > src/main.stet
  stet release

  block $((example + 1)) > expected
  out/main > printed
  diff expected printed
done

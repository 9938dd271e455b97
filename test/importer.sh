#!/bin/sh
# Adds the package to a new program, and releases README.md's examples with panics and endless loops
# ruled out. An importer proves less of the package than we do, so the demo can't show this.
#
# An importer proves only what its `must` lines need, and only assumes that ordinary code in a clause
# returns. So each of these can pass `stet prove` here, and fail this script:
# - A `proved require` that calls ordinary code, even through a spec function. That's why clauses
#   read a MaxTree by the spec function `values`, and why `DeadEnds.hold_for`, which calls `Map.has`,
#   is a condition of the claims that need it.
# - A bare `sum` after `decreases`. Name it in a spec function, as `Board.lacking` does.
# - Calling std's `sort_by_int`. `Board.survey` uses `sort_by`, which is no slower there.
# - Leaving out a step that only an importer needs, as `Board.new` has. Give such a step a comment, so
#   that `stet prove --prune` keeps it.
set -eu

package=$PWD
work=$(mktemp -d)
trap 'rm -rf "$work"' EXIT

# Prints the README's code block with this number.
block() {
  awk -v wanted="$1" '/^```/ { fences += 1; next } fences == 2 * wanted - 1' "$package/README.md"
}

stet new "$work/app" tool empty
cd "$work/app"
stet add "$package" local/overflow

# The first block sets up a program, as above. Each example is followed by what it prints.
for example in 2 4; do
  { printf 'must not panic\nmust terminate\n\n'; block "$example"; } > src/main.stet
  stet release

  block $((example + 1)) > expected
  out/main > printed
  diff expected printed
done

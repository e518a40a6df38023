#!/bin/sh
# Adds the package to a new project, as a user would, releases and runs the README's example, and
# tries a misuse.
set -eu

package=$PWD
project=$(mktemp -d)
trap 'rm -rf "$project"' EXIT
cd "$project"

mkdir src
cp "$package/package.stet" .
sed -n '/^```stet$/,/^```$/p' "$package/README.md" | grep -v '^```' > src/main.stet
stet add "$package" you/shrink
stet release

# Each line that prints has its output in a comment.
sed -n 's|.*Console.print.*  // ||p' src/main.stet > expected
test -s expected
out/main | diff expected -

# `==` would answer for sketches of different mappings too, so a user mustn't have it.
cat > src/main.stet <<'END'
import you/shrink { Mapping }

fn main() {
  a = Mapping(:signs, 1, 9, 4).zero<Int>()
  b = Mapping(:signs, 2, 9, 4).zero<Int>()
  Console.print("{a == b}")
}
END
if stet check > refusal 2>&1; then
  echo "== compares sketches of different mappings" >&2
  exit 1
fi
grep not-comparable refusal

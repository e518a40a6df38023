#!/bin/sh
# Adds the package to a new project, as a user would, releases and runs the README's examples, and
# tries a misuse.
set -eu

package=$PWD
project=$(mktemp -d)
trap 'rm -rf "$project"' EXIT
cd "$project"

mkdir src
cp "$package/package.stet" .
stet add "$package" you/shrink

for example in 1 2 3; do
  awk -v wanted="$example" '/^```/ { inside = /stet/ && ++seen == wanted; next } inside' \
    "$package/README.md" > src/main.stet
  stet release

  # Each line that prints has its output in a comment.
  sed -n 's|.*Console.print.*  // ||p' src/main.stet > expected
  test -s expected
  out/main | diff expected -

  # People copy these, so none may have Stet copy a collection for a merge.
  stet check src/main.stet main --copies > copies
  if grep 'merge(‹copy›' copies; then exit 1; fi
done

# `==` would answer for sketches of different mappings too, so a user mustn't have it.
cat > src/main.stet <<'END'
import you/shrink { Mapping }

fn main() {
  a = Mapping(:signs, 1, 9, 4).zero<Int>()
  b = Mapping(:signs, 2, 9, 4).zero<Int>()
  Console.print("{a == b}")
}
END
if stet check > refusal 2>&1; then
  echo "== compares sketches of different mappings" >&2
  exit 1
fi
grep not-comparable refusal

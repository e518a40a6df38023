#!/bin/sh
# Adds the package to a new project, as a user would, and releases and runs the README's example.
set -eu

package=$PWD
project=$(mktemp -d)
trap 'rm -rf "$project"' EXIT
cd "$project"

mkdir src
cp "$package/package.stet" .
sed -n '/^```stet$/,/^```$/p' "$package/README.md" | grep -v '^```' > src/main.stet
stet add "$package" you/shrink
stet release

# Each line that prints has its output in a comment.
sed -n 's|.*Console.print.*  // ||p' src/main.stet > expected
test -s expected
out/main | diff expected -

#!/bin/sh
# Runs README.md's examples as a user would, from a project that adds this package.
set -eu

package=$(pwd)
project=$(mktemp -d)
trap 'rm -rf "$project"' EXIT
cd "$project"

cp "$package/package.stet" .
stet add "$package" formats/roundtrip
awk '/^```/ { file = ($0 == "```stet") ? "example" (++count) ".tests" : ""; next }
  file != "" { print > file }' "$package/README.md"

for example in example*.tests; do
  stet test "$example"
done

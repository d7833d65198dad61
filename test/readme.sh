#!/bin/sh
# Runs README.md's examples as a user would, from a project that adds this package.
set -eu

. test/support/new_project.sh

awk '/^```/ { file = ($0 == "```stet") ? "example" (++count) ".tests" : ""; next }
  file != "" { print > file }' "$package/README.md"

for example in example*.tests; do
  stet test "$example"
done

# For a script to source, from the package's top. It moves to a new project that has added this
# package, as a user's would, and removes that project on exit. $package is the package's folder.

package=$(pwd)
project=$(mktemp -d)
trap 'rm -rf "$project"' EXIT
cd "$project"

cp "$package/package.stet" .
stet add "$package" formats/roundtrip

#!/bin/sh
# Adds the package to a new program, as README.md says to, and runs README.md's example there.
# It has to print just what README.md shows.
set -eu
package=$(pwd)
folder=$(mktemp -d)
trap 'rm -r "$folder"' EXIT

stet new "$folder/user" tool empty
cd "$folder/user"
rm -f src/*.tests
stet add "$package" stock/watermark
sed -n '/^```stet$/,/^```$/p' "$package/README.md" | grep -v '^```' > src/main.stet
stet build src/main.stet -o "$folder/example"

"$folder/example" > "$folder/printed"
sed -n '/^```text$/,/^```$/p' "$package/README.md" | grep -v '^```' > "$folder/shown"
diff "$folder/shown" "$folder/printed"

#!/bin/sh
# Adds the package to a new program, as README.md says to, and runs README.md's example there.
set -eu
package=$(pwd)
folder=$(mktemp -d)
trap 'rm -r "$folder"' EXIT

stet new "$folder/user" tool empty
cd "$folder/user"
rm -f src/*.tests
stet add "$package" stock/watermark
sed -n '/^```stet$/,/^```$/p' "$package/README.md" | grep -v '^```' > src/main.stet
stet build src/main.stet -o "$folder/example"

"$folder/example" > "$folder/printed"
diff - "$folder/printed" <<END
the copy at 40, 80 scores 100
the copy at 440, 80 scores 100
the copy at 40, 280 scores 100
the copy at 240, 280 scores 100
the copy at 440, 280 scores 100
24% of the sled is marked
the credit line is at 8, 8
END
